// The route for searching the texts. It only sifts what the other routes show its caller, so a
// match can't give anything away.
import error
import json { Json }
import url
import server/http { Request, SignedIn }
import server/rate
import server/verbs { Verbs }
import ./access
import ./restoration { FragmentView }
import ./scenes { SceneView }
import ./state { database, State }
import ./tablets { DayView }

pub fn add_routes(edit router: http.Router<Text>) { router.read("GET /hunts/:hunt/search", search) }

type Phrase = Text where 1 <= it.size <= 100

pub data DatedInscription { day: Int, text: Text, scene: SceneView }
pub data Matches is Json { inscriptions: List<DatedInscription>, fragments: List<FragmentView> }

fn search(caller: SignedIn<Text>, request: Request, hunt: Str) -> Matches {
  claim never uses rate.enforce

  phrase = error.check_field("q", phrase_in(request), "must have 1 to 100 bytes")
  database.read(request, state => texts_with(state, caller, hunt, phrase))
}

// If `q` were in an `http.Query`, a test of two worlds would try every pair of words as the hunt
// and the phrase, which is more than a run can hold.
fn phrase_in(request: Request) -> Phrase? {
  (_, query) = request.target().cut('?')
  Phrase.of(try url.find_param(try query, "q"))
}

pub fn texts_with(state: State, caller: SignedIn<Text>, hunt: Str, phrase: Str) -> Matches {
  claim succeeds == access.takes_part(state, caller.id, hunt)
  claim if succeeds {
    sought = phrase.lower_ascii()
    (every listed in result.inscriptions { listed.text.contains(sought) })
      and every listed in result.fragments { (listed.restored else listed.text).contains(sought) }
  }

  // No inscription so far is missed, and no restored fragment.
  claim if succeeds and state.puzzles.row(hunt) is some(puzzle) {
    every day in 1..=30 {
      if puzzle.inscriptions(day, state.day_of(hunt)) is some(found) {
        every inscription in found {
          if inscription.text.contains(phrase.lower_ascii()) {
            any listed in result.inscriptions {
              listed.day == day and listed.text == inscription.text
            }
          }
        }
      }
    }
  }

  claim if succeeds and state.puzzles.row(hunt) is some(puzzle) {
    today = state.day_of(hunt)
    every day, fragment in puzzle.fragments_by_day(today) {
      if puzzle.restore(fragment, today) is some(text) and text.contains(phrase.lower_ascii()) {
        any listed in result.fragments { listed.day == day }
      }
    }
  }

  days = tablets.all_days(state, caller, hunt).days
  fragments = restoration.all_fragments(state, caller, hunt).fragments
  sought = phrase.lower_ascii()  // No text has a capital.
  Matches {
    inscriptions: inscriptions_of(days).filter(it => it.text.contains(sought)),
    fragments: fragments.filter(fragment => is_in_fragment(sought, fragment)),
  }
}

// Until a fragment is restored, only what's left of it can match. Otherwise a team could spell it
// out, a search at a time.
fn is_in_fragment(sought: Str, fragment: FragmentView) -> Bool {
  match fragment.restored {
    some(restored) => restored.contains(sought)
    none => fragment.text.contains(sought) and not sought.has('?')
  }
}

fn inscriptions_of(days: [DayView]) -> List<DatedInscription> {
  claim every shown in days {
    every it in shown.inscriptions {
      result.has(DatedInscription { day: shown.day, text: it.text, scene: it.scene })
    }
  }

  days.flat_map(shown => {
    shown.inscriptions.map(it => DatedInscription {
      day: shown.day,
      text: it.text,
      scene: it.scene,
    })
  })
}
