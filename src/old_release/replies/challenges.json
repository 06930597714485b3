{"challenges":[{"number":1,"day":1,"last_day":3,"scene":{"caption":"one potter leads one soldier","events":[{"agent":{"noun":"potter","count":"one"},"action":"lead","object":{"noun":"soldier","count":"one"}}]},"status":"solved","points":3,"reports":[{"day":1,"text":"barenne zulath benamna.","verdict":"as_requested","arranged":{"caption":"one potter leads one soldier","events":[{"agent":{"noun":"potter","count":"one"},"action":"lead","object":{"noun":"soldier","count":"one"}}]}}]},{"number":2,"day":1,"last_day":3,"scene":{"caption":"one priest watches one potter","events":[{"agent":{"noun":"priest","count":"one"},"action":"watch","object":{"noun":"potter","count":"one"}}]},"status":"open","worth_tonight":2,"points":0,"waiting":"plugh","reports":[{"day":1,"text":"xyzzy","verdict":"not_understood","confusion":{"sentence":1,"unknown_word":"xyzzy"}}]},{"number":3,"day":1,"last_day":3,"scene":{"caption":"one soldier watches one potter","events":[{"agent":{"noun":"soldier","count":"one"},"action":"watch","object":{"noun":"potter","count":"one"}}]},"status":"open","worth_tonight":2,"points":0,"reports":[]},{"number":4,"day":2,"last_day":4,"scene":{"caption":"many goats watch many pigs","events":[{"agent":{"noun":"goat","count":"many"},"action":"watch","object":{"noun":"pig","count":"many"}}]},"status":"open","worth_tonight":3,"points":0,"reports":[]},{"number":5,"day":2,"last_day":4,"scene":{"caption":"one priest leads one soldier","events":[{"agent":{"noun":"priest","count":"one"},"action":"lead","object":{"noun":"soldier","count":"one"}}]},"status":"open","worth_tonight":3,"points":0,"reports":[]},{"number":6,"day":2,"last_day":4,"scene":{"caption":"one soldier leads one priest","events":[{"agent":{"noun":"soldier","count":"one"},"action":"lead","object":{"noun":"priest","count":"one"}}]},"status":"open","worth_tonight":3,"points":0,"reports":[]}]}