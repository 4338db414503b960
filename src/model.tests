// Compares the whole library, from typed tags to the verdict, with a plain model of the spec. The
// generated world, the model and the spelling of tags are in model/.
import ./model/rules { expected_verdict }
import ./model/spelling { Style, review_of }
import ./model/world {
  Bond, Case, Draft, Group, Mention, Person, Prompt, Setting, Show, Tag, TagList, Theme, Twist,
  World,
}

test "the verdict is the model's" (world: World, asked: Style, tagged: Style) {
  for case in world.cases() {
    review = review_of(world, case, asked, tagged)
    expect review.verdict == expected_verdict(world, case)
    if review.verdict is :ask_moderator { expect not review.questions_for_moderator.is_empty() }
    if review.verdict is :accept and rules.first_filled(world, case) is some(at) {
      expect review.note_for_writer.contains("request {at + 1}.")
    }
  }
}

// Whole worlds seldom have both a near miss and nothing else wrong, so this has little else.
test "the verdict is the model's for a dislike that's close to the story's relationship" (
  world: World,
  bond: Bond,
  group: Group,
) {
  tag = Tag.relationship(bond, group)
  story = Draft([:here], [tag])
  others = world.requests.map(other => Prompt(other.shows, other.tags))
  for twist in Twist.all {
    unwanted: List<Tag> = [tag.twisted(twist)]
    for case in [
      Case { story, requests: [Prompt([:here])] + others, unwanted: TagList { known: unwanted } },
      Case { story, requests: [Prompt([:here], unwanted: unwanted)] },
    ] {
      expect review_of(world, case).verdict == expected_verdict(world, case)
    }
  }
}

// This goes by who was meant, and not by the model's rule for settling a name.
test "nobody gets a pairing from one show that they ruled out, whichever shows are named" (
  world: World,
  bond: Bond,
) {
  for home in [Show.here, Show.there] {
    // The last of each cast has a name of their own, which tells a reader where the pair is from.
    cast = Person.all.filter(person => person.home == home)
    pair: Group = [cast[0], cast[2]].map(person => Mention { person, says_show: false })
    short = Tag.relationship(bond, pair)
    full = Tag.relationship(bond, pair.map(mention => Mention { ..mention, says_show: true }))
    for shows in world.requests.map(request => request.shows) {
      for (tagged, disliked) in [(short, full), (full, short), (short, short)] {
        story = Draft(shows + world.own.shows, [tagged])
        for case in [
          Case { story, requests: [Prompt(shows)], unwanted: TagList { known: [disliked] } },
          Case { story, requests: [Prompt(shows, unwanted: [disliked])] },
        ] {
          expect review_of(world, case).verdict is not :accept
        }
      }
    }
  }
}

test "synonyms, nicknames and the order of characters change nothing, not even a note" (
  world: World,
  asked: Style,
  tagged: Style,
) {
  for case in world.cases() {
    // A question quotes an unclear name as it was typed.
    quotes_a_synonym = (tagged is :synonyms and rules.has_unclear_story(case))
      or (asked is :synonyms and rules.has_unclear_sign_up(case))
    if not quotes_a_synonym {
      expect review_of(world, case, asked, tagged) == review_of(world, case)
    }
  }
}

// Unknown tags and shared names.

// Where an unknown tag can be. A setting is the story's unless it has a request's position.
type Place = setting(request: Size?) | list(WhichList)
type WhichList = story | wanted(request: Size) | unwanted(request: Size) | recipient

fn Case.places(self) -> List<Place> {
  var places: List<Place> = [:list(:recipient), :setting(none), :list(:story)]
  for at in 0..@requests.size {
    places.append([:setting(at), :list(:wanted(at)), :list(:unwanted(at))])
  }

  places
}

fn Case.setting(self, request: Size?) -> edit Setting {
  if request is some(at) { @requests[at].setting } else { @story.setting }
}

fn Case.list(self, which: WhichList) -> edit TagList {
  match which {
    :story => @story.tags
    :wanted(at) => @requests[at].tags
    :unwanted(at) => @requests[at].unwanted
    :recipient => @unwanted
  }
}

fn Case.with_unknown(take self, place: Place) -> Case {
  var case = self
  match place {
    :setting(request) => case.setting(request).has_unknown = true
    :list(which) => case.list(which).has_unknown = true
  }

  case
}

// Returns the case with each thing that an unknown tag in this place might turn out to be. The tags
// that are likeliest to matter are the themes and those that the case has somewhere else.
fn Case.with_each_meaning(self, place: Place, other: Tag) -> List<Case> {
  likely = [other] + @all_tags() + Theme.all.map(theme => Tag.theme(theme))
  match place {
    :setting(request) => Show.all.map(show => {
      var case = copy self
      case.setting(request).shows.push(show)
      case
    })
    :list(which) => likely.map(tag => {
      var case = copy self
      case.list(which).known.push(tag)
      case
    })
  }
}

// Adds its show to each name that's unclear without it.
fn Setting.clarified(self, list: TagList) -> TagList {
  known = list.known.map(tag => match tag {
    :theme(_) => tag
    :person(mention) => Tag.person(@clarify(mention))
    :relationship(bond, group) =>
      Tag.relationship(bond, group.map(mention => @clarify(mention, group)))
  })

  TagList { ..list, known }
}

fn Setting.clarify(self, mention: Mention, group: [Mention] = []) -> Mention {
  if rules.identify(self, mention, group) is none {
    Mention { ..mention, says_show: true }
  } else {
    mention
  }
}

test "the verdict is the model's, with unknown tags in any one or two places" (
  world: World,
  second: u8,
) {
  for case in world.cases() {
    places = case.places()
    for place in places {
      once = case.with_unknown(place)
      expect review_of(world, once).verdict == expected_verdict(world, once)
      twice = once.with_unknown(places[Int(second) % places.size])
      expect review_of(world, twice).verdict == expected_verdict(world, twice)
    }
  }
}

// The next three tests don't depend on the model's verdict, which could share a mistake with the
// code.

test "accept and revise stand, whatever an unknown tag turns out to mean" (
  world: World,
  meant: Tag,
) {
  for case in world.cases() {
    for place in case.places() {
      before = review_of(world, case.with_unknown(place)).verdict
      if before is :ask_moderator { continue }
      for settled in case.with_each_meaning(place, meant) {
        expect review_of(world, settled).verdict == before
      }
    }
  }
}

test "accept and revise stand, whoever a shared name turns out to mean" (world: World) {
  for case in world.cases() {
    before = review_of(world, case).verdict
    if before is :ask_moderator { continue }
    story = Draft { ..case.story, tags: case.story.setting.clarified(case.story.tags) }
    requests = case.requests.map(request => {
      Prompt { ..request, tags: request.setting.clarified(request.tags) }
    })

    expect review_of(world, Case { ..case, story }).verdict == before
    expect review_of(world, Case { ..case, requests }).verdict == before
    expect review_of(world, Case { ..case, story, requests }).verdict == before
    unwanted = rules.requested_setting(case).clarified(case.unwanted)
    expect review_of(world, Case { ..case, unwanted }).verdict == before
    expect review_of(world, Case { ..case, story, requests, unwanted }).verdict == before
    listed = case.requests.map(request => {
      Prompt { ..request, unwanted: request.setting.clarified(request.unwanted) }
    })

    expect review_of(world, Case { ..case, requests: listed }).verdict == before
  }
}

test "a story is accepted exactly when one request would take it, without the others' lists" (
  world: World,
) {
  for case in world.cases() {
    is_accepted = review_of(world, case).verdict is :accept
    expect is_accepted == case.requests.any(request => {
      // An unknown tag keeps the others from being filled, while their shows still settle names.
      requests = case.requests.map(other => {
        if other == request {
          other
        } else {
          Prompt { setting: other.setting, tags: TagList { ..other.tags, has_unknown: true } }
        }
      })

      review_of(world, Case { ..case, requests }).verdict is :accept
    })
  }
}

test "a writer who's told what's missing hears of any tag that wasn't understood" (world: World) {
  for case in world.cases() {
    for place in [Place.setting(none), Place.list(:story)] {
      note = review_of(world, case.with_unknown(place)).note_for_writer
      if note.contains("still needs") { expect note.contains("“Mystery”") }
    }
  }
}
