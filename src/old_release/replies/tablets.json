{"days":[{"day":1,"inscriptions":[{"text":"tishine gushith thurna.","scene":{"caption":"one pig watches one priest","events":[{"agent":{"noun":"pig","count":"one"},"action":"watch","object":{"noun":"priest","count":"one"}}]}},{"text":"thurne zulath gizalna.","scene":{"caption":"one priest leads one goat","events":[{"agent":{"noun":"priest","count":"one"},"action":"lead","object":{"noun":"goat","count":"one"}}]}},{"text":"barenne gushith thurna.","scene":{"caption":"one potter watches one priest","events":[{"agent":{"noun":"potter","count":"one"},"action":"watch","object":{"noun":"priest","count":"one"}}]}},{"text":"barenne zulath thurna.","scene":{"caption":"one potter leads one priest","events":[{"agent":{"noun":"potter","count":"one"},"action":"lead","object":{"noun":"priest","count":"one"}}]}},{"text":"benamne gushith tishina.","scene":{"caption":"one soldier watches one pig","events":[{"agent":{"noun":"soldier","count":"one"},"action":"watch","object":{"noun":"pig","count":"one"}}]}},{"text":"thurne zulath barenna.","scene":{"caption":"one priest leads one potter","events":[{"agent":{"noun":"priest","count":"one"},"action":"lead","object":{"noun":"potter","count":"one"}}]}},{"text":"benamne gushith gizalna.","scene":{"caption":"one soldier watches one goat","events":[{"agent":{"noun":"soldier","count":"one"},"action":"watch","object":{"noun":"goat","count":"one"}}]}},{"text":"barenne zulath gizalna.","scene":{"caption":"one potter leads one goat","events":[{"agent":{"noun":"potter","count":"one"},"action":"lead","object":{"noun":"goat","count":"one"}}]}},{"text":"tishine gushith benamna.","scene":{"caption":"one pig watches one soldier","events":[{"agent":{"noun":"pig","count":"one"},"action":"watch","object":{"noun":"soldier","count":"one"}}]}}]},{"day":2,"inscriptions":[{"text":"tishinethe gushithru gizalnathe.","scene":{"caption":"many pigs watch many goats","events":[{"agent":{"noun":"pig","count":"many"},"action":"watch","object":{"noun":"goat","count":"many"}}]}},{"text":"gizalne gushith barenna.","scene":{"caption":"one goat watches one potter","events":[{"agent":{"noun":"goat","count":"one"},"action":"watch","object":{"noun":"potter","count":"one"}}]}},{"text":"tishinethe gushithru gizalna.","scene":{"caption":"many pigs watch one goat","events":[{"agent":{"noun":"pig","count":"many"},"action":"watch","object":{"noun":"goat","count":"one"}}]}},{"text":"benamne zulath tishinathe.","scene":{"caption":"one soldier leads many pigs","events":[{"agent":{"noun":"soldier","count":"one"},"action":"lead","object":{"noun":"pig","count":"many"}}]}},{"text":"gizalnethe gushithru thurna.","scene":{"caption":"many goats watch one priest","events":[{"agent":{"noun":"goat","count":"many"},"action":"watch","object":{"noun":"priest","count":"one"}}]}},{"text":"barenne zulath gizalnathe.","scene":{"caption":"one potter leads many goats","events":[{"agent":{"noun":"potter","count":"one"},"action":"lead","object":{"noun":"goat","count":"many"}}]}}]}]}