// Compares the whole library, from typed tags to the verdict, with a plain model of the spec. The
// world is tiny, so that generated requests and stories often overlap.
import unicode
import ../exchange { Exchange, Recipient, Request, Review, Setup, Story }
import ./hierarchy { CharacterEntry, Definitions, FandomEntry, RelationshipEntry, ThemeEntry }
import ./judge { Verdict }

type Theme = angst | grief | loss | peril
type Show = here | there | moon

// Two shows each have a Sam and a Mira, and the third has no cast of its own.
table Person | called: Str | home: Show {
  sam        | "Sam"       | :here
  mira       | "Mira"      | :here
  jo         | "Jo"        | :here
  other_sam  | "Sam"       | :there
  other_mira | "Mira"      | :there
  vega       | "Vega"      | :there
}

// A person's name, which is followed by their show if `says_show` is set.
data Mention { person: Person, says_show: Bool }

type Bond = romance | friendship
type Group = List<Mention> where 2 <= it.size <= 3
type Tag = theme(Theme) | person(Mention) | relationship(Bond, Group)
type FewTags = List<Tag> where it.size <= 2
type FewShows = List<Show> where it.size <= 2
type Themes = List<Theme> where it.size <= 2

// A dislike that's drawn freely seldom meets the story, so most are made from one of its tags.
type Dislike = free(Tag) | from_story(u8, Twist)
type Twist = unchanged | without_first | other_bond | first_twice
type Dislikes = List<Dislike> where it.size <= 2

data DrawnStory { shows: FewShows, tags: FewTags }
data DrawnRequest { shows: FewShows, tags: FewTags, dislikes: Dislikes }
type Requests = List<DrawnRequest> where 1 <= it.size <= 3

data World {
  links: List<(Theme, Theme)>,  // The later theme is beneath the earlier, so there are no cycles.
  romance_theme: Theme?,        // the one that has "Romance" as a synonym
  friendship_theme: Theme?,
  favorite: u8,  // which reading of a tag like "Sam/Mira" has it as a nickname
  requests: Requests,
  unwanted: Themes,
  other_dislikes: Dislikes,
  own: DrawnStory,
  borrowed_shows: u8,  // The story also has each requested show that this has a bit for.
  borrowed_tags: u8,
  is_short: Bool,
}

// The shows that a story or a request is set in. It may also name one that the hierarchy lacks.
data Setting { shows: List<Show>, has_unknown: Bool = false }

// Someone's tags or dislikes. They may also have listed one that the hierarchy lacks.
data TagList { known: List<Tag> = [], has_unknown: Bool = false }

// A story and a request, before they're spelled.
data Draft { setting: Setting, tags: TagList, is_short: Bool = false, title: Text? = none }
data Prompt { setting: Setting, tags: TagList, unwanted: TagList = TagList {} }

// A story and its recipient's sign-up.
data Case { story: Draft, requests: List<Prompt>, unwanted: TagList = TagList {} }

fn Draft.new(shows: List<Show>, tags: List<Tag>) -> Draft {
  Draft { setting: Setting { shows }, tags: TagList { known: tags } }
}

fn Prompt.new(shows: List<Show>, tags: List<Tag> = [], unwanted: List<Tag> = []) -> Prompt {
  Prompt {
    setting: Setting { shows },
    tags: TagList { known: tags },
    unwanted: TagList { known: unwanted },
  }
}

fn picked<T: Copy>(items: [T], bits: u8) -> List<T> {
  var kept = List<T>()
  for at, item in items {
    if ((bits >> at) & 1) == 1 { kept.push(item) }
  }

  kept
}

// Most generated stories would be refused for their length or their shows. So each is also tried at
// full length, and then with everything set in the same shows. So are dislikes of any kind, in the
// recipient's list, in the requests' lists and in both.
fn World.cases(self) -> List<Case> {
  story = Draft(
    @own.shows + picked(@requests.flat_map(request => request.shows), @borrowed_shows),
    @own.tags + picked(@requests.flat_map(request => request.tags), @borrowed_tags),
  )

  long = Case {
    story,
    requests: @requests.map(request => Prompt(request.shows, request.tags)),
    unwanted: TagList { known: @unwanted.map(theme => Tag.theme(theme)) },
  }

  picky = Case { ..long, unwanted: TagList { known: story.tags_for(@other_dislikes) } }
  requests = @requests.map(request => {
    Prompt(request.shows, request.tags, story.tags_for(request.dislikes))
  })

  [
    Case { ..long, story: Draft { ..story, is_short: @is_short } },
    long,
    long.set_in([:here]),
    long.set_in([:there]),
    long.set_in([:here, :there]),
    picky,
    picky.set_in([:here]),
    Case { story, requests },
    Case { story, requests }.set_in([:there]),
    Case { ..picky, requests }.set_in([:here]),
  ]
}

fn Draft.tags_for(self, dislikes: [Dislike]) -> List<Tag> {
  dislikes.filter_map(dislike => match dislike {
    :free(tag) => some(tag)
    :from_story(at, twist) => @pick_tag(at).map(tag => tag.twisted(twist))
  })
}

fn Draft.pick_tag(self, at: u8) -> Tag? {
  tags = @tags.known
  if tags.is_empty() { none } else { tags[Int(at) % tags.size] }
}

fn Tag.twisted(self, twist: Twist) -> Tag {
  :relationship(bond, group) = self else return self
  match twist {
    :unchanged => self
    :without_first if group is [_, other] => :person(other)
    :without_first => :relationship(bond, copy group[1..])
    :other_bond => :relationship(if bond is :romance { :friendship } else { :romance }, group)
    :first_twice => :relationship(bond, [group[0], group[0]])
  }
}

fn Case.set_in(self, shows: List<Show>) -> Case {
  setting = Setting { shows }
  Case {
    ..self,
    story: Draft { ..@story, setting },
    requests: @requests.map(request => Prompt { ..request, setting }),
  }
}

fn Case.all_tags(self) -> List<Tag> {
  @story.tags.known
    + @requests.flat_map(request => request.tags.known + request.unwanted.known)
    + @unwanted.known
}

fn World.parents(self, theme: Theme) -> List<Theme> {
  Theme.all.filter(other => {
    Int(other) < Int(theme) and (@links.has((theme, other)) or @links.has((other, theme)))
  })
}

fn World.theme_of(self, bond: Bond) -> Theme? {
  if bond is :romance { @romance_theme } else { @friendship_theme }
}

// The model.

type Thing = show(Show) | theme(Theme) | person(Person) | relationship(Bond, List<Person>)

fn Mention.could_be(self) -> List<Person> {
  if @says_show { return [@person] }
  Person.all.filter(other => other.called == @person.called)
}

// `group` is the relationship that the mention is in, if any.
fn Setting.identify(self, mention: Mention, group: [Mention] = []) -> Person? {
  namesakes = mention.could_be()
  if namesakes is [only] { return only }
  visitors = group.filter_map(other => @identify(other)).filter(other => not @shows.has(other.home))
  if visitors.any(visitor => namesakes.any(person => person.home == visitor.home)) { return none }

  local = namesakes.filter(person => @shows.has(person.home))
  if local is [only] and not @has_unknown { only } else { none }
}

// Returns none if the tag is unclear.
fn Setting.understand(self, tag: Tag) -> Thing? {
  match tag {
    :theme(theme) => Thing.theme(theme)
    :person(mention) => Thing.person(try @identify(mention))
    :relationship(bond, group) => {
      people = group.filter_map(mention => @identify(mention, group))
      if people.size == group.size { Thing.relationship(bond, people) } else { none }
    }
  }
}

// The shows that settle the shared names in the recipient's list.
fn Case.requested_setting(self) -> Setting {
  settings = @requests.map(request => request.setting)
  is_anywhere = settings.any(setting => setting.shows.is_empty() or setting.has_unknown)
  Setting { shows: if is_anywhere { [] } else { settings.flat_map(setting => setting.shows) } }
}

// What a list of tags is understood as.
data Entries { things: List<Thing>, has_unclear: Bool }

fn Setting.entries(self, list: TagList) -> Entries {
  things = list.known.filter_map(tag => @understand(tag))
  Entries { things, has_unclear: list.has_unknown or things.size < list.known.size }
}

// What a story has, or a request asks for.
data Content { things: List<Thing>, has_unclear_show: Bool, has_unclear_tag: Bool }

fn Setting.content(self, tags: TagList) -> Content {
  entries = @entries(tags)
  Content {
    things: @shows.map(show => Thing.show(show)) + entries.things,
    has_unclear_show: @has_unknown,
    has_unclear_tag: entries.has_unclear,
  }
}

fn Content.is_unclear(self) -> Bool { @has_unclear_show or @has_unclear_tag }

fn Draft.content(self) -> Content { @setting.content(@tags) }
fn Prompt.wanted(self) -> Content { @setting.content(@tags) }
fn Prompt.dislikes(self) -> Entries { @setting.entries(@unwanted) }
fn Case.dislikes(self) -> Entries { @requested_setting().entries(@unwanted) }

fn World.is_within(self, theme: Theme, broader: Theme) -> Bool {
  theme == broader or @parents(theme).any(parent => @is_within(parent, broader))
}

fn World.counts_as(self, thing: Thing, wanted: Thing) -> Bool {
  match (thing, wanted) {
    (:theme(theme), :theme(broader)) => @is_within(theme, broader)
    (:relationship(_, people), :person(person)) => people.has(person)
    (:relationship(bond, _), :theme(broader)) => {
      @theme_of(bond) is some(theme) and @is_within(theme, broader)
    }
    (:relationship(bond, people), :relationship(wanted_bond, others)) => {
      bond == wanted_bond and Person.all.all(person => {
        people.count(each => each == person) == others.count(each => each == person)
      })
    }
    else => thing == wanted
  }
}

fn World.has(self, content: Content, wanted: Thing) -> Bool {
  content.things.any(thing => @counts_as(thing, wanted))
}

fn World.might_have(self, content: Content, wanted: Thing) -> Bool {
  @has(content, wanted)
    or if wanted is :show(_) { content.has_unclear_show } else { content.has_unclear_tag }
}

fn World.excludes(self, dislike: Thing, content: Content) -> Bool {
  :relationship(bond, people) = dislike else return @has(content, dislike)
  content.things.any(thing => {
    thing is :relationship(tagged_bond, tagged) and tagged_bond == bond and has_each(tagged, people)
  })
}

// Crosses off the people one at a time, so that nobody counts twice.
fn has_each(group: [Person], people: [Person]) -> Bool {
  var left = copy group
  for person in people {
    at = left.find(person) else return false
    _ = left.remove(at)
  }

  true
}

fn World.certainly_passes(self, story: Content, dislikes: Entries) -> Bool {
  not dislikes.has_unclear
    and not dislikes.things.any(dislike => @excludes(dislike, story))
    and (dislikes.things.is_empty() or not story.is_unclear())
}

fn World.is_barred(self, story: Content, request: Prompt) -> Bool {
  not request.wanted().is_unclear() and request.dislikes().things.any(dislike => {
    @excludes(dislike, story) and not @excludes(dislike, request.wanted())
  })
}

// Returns the position of the first request that the story fills, and whose list it passes.
fn World.first_filled(self, case: Case) -> Size? {
  story = case.story.content()
  case.requests.find_where(request => {
    not request.wanted().is_unclear()
      and request.wanted().things.all(each => @has(story, each))
      and @certainly_passes(story, request.dislikes())
  })
}

fn World.expected_verdict(self, case: Case) -> Verdict {
  story = case.story.content()
  in_reach = case.requests.filter(request => {
    request.wanted().things.all(each => @might_have(story, each)) and not @is_barred(story, request)
  })

  disliked = case.dislikes().things.filter(dislike => @excludes(dislike, story))
  is_excused = disliked.all(dislike => {
    in_reach.any(request => request.wanted().is_unclear() or @excludes(dislike, request.wanted()))
  })

  if case.story.is_short or in_reach.is_empty() or not is_excused { return :revise }

  is_filled = @first_filled(case) is not none
  if is_filled and @certainly_passes(story, case.dislikes()) { :accept } else { :ask_moderator }
}

// The same world, as people would type it.

type Style = plain | synonyms | nicknames | reversed | rotated

// It's the name backward, so that synonyms sort in another order than main names.
fn synonym(name: Str) -> Text { name.bytes.reversed().utf8_lossy() }

fn spell_name(name: Str, style: Style) -> Text {
  if style is :synonyms { " {synonym(name).upper_ascii()}" } else { name }
}

fn Mention.spell(self, style: Style) -> Text {
  name = spell_name(@person.called, style)
  if @says_show { "{name} ({spell_name(@person.home.name, style).trim()})" } else { name }
}

fn spell_group(bond: Bond, group: [Mention], style: Style = :plain) -> Text {
  ordered: List<Mention> = match style {
    :plain | :synonyms | :nicknames => group
    :reversed => group.reversed()
    :rotated => group[1..] + group[..1]
  }

  ordered.map(mention => mention.spell(style)).join(if bond is :romance { "/" } else { " & " })
}

fn nickname(bond: Bond, people: [Person]) -> Text {
  "The {bond.name} of {people.map(person => person.name).join(", ")}"
}

fn unknown_if(is_wanted: Bool) -> List<Text> {
  if is_wanted { ["Mystery"] } else { [] }
}

fn Setting.spell(self, style: Style) -> List<Text> {
  @shows.map(show => spell_name(show.name, style)) + unknown_if(@has_unknown)
}

fn Prompt.spell(self, style: Style) -> Request {
  Request {
    fandoms: @setting.spell(style),
    tags: @setting.spell_tags(@tags, style),
    unwanted: @setting.spell_tags(@unwanted, style),
  }
}

fn Draft.spell(self, style: Style) -> Story {
  Story {
    writer: "Quill",
    recipient: "Juniper",
    words: if @is_short { 99 } else { 100 },
    fandoms: @setting.spell(style),
    tags: @setting.spell_tags(@tags, style),
    title: @title,
  }
}

fn Case.spell_recipient(self, style: Style) -> Recipient {
  Recipient {
    name: "Juniper",
    requests: @requests.map(request => request.spell(style)),
    unwanted: @requested_setting().spell_tags(@unwanted, style),
  }
}

fn Setting.spell_tags(self, list: TagList, style: Style) -> List<Text> {
  list.known.map(tag => @spell_tag(tag, style)) + unknown_if(list.has_unknown)
}

fn Setting.spell_tag(self, tag: Tag, style: Style) -> Text {
  if style is :nicknames and @understand(tag) is some(:relationship(bond, people)) {
    return nickname(bond, people)
  }

  match tag {
    :theme(theme) => spell_name(theme.name, style)
    :person(mention) => mention.spell(style)
    :relationship(bond, group) => spell_group(bond, group, style)
  }
}

fn readings(group: [Mention]) -> List<List<Person>> {
  first = group.first() else return [[]]
  first.could_be().flat_map(person => readings(group[1..]).map(rest => [person] + rest))
}

// Each relationship that the tag could mean has a nickname, and one has the tag's own names too.
fn World.nicknames(self, tag: Tag) -> List<RelationshipEntry> {
  :relationship(bond, group) = tag else return []
  var entries = readings(group).map(people => RelationshipEntry {
    name: spell_group(bond, people.map(person => Mention { person, says_show: true })),
    synonyms: [nickname(bond, people)],
  })

  bare = group.map(mention => Mention { ..mention, says_show: false })
  entries[Int(@favorite) % entries.size].synonyms.push(spell_group(bond, bare))
  entries
}

fn World.theme_entry(self, theme: Theme) -> ThemeEntry {
  var entry = ThemeEntry {
    name: theme.name,
    synonyms: [synonym(theme.name)],
    broader: @parents(theme).map(parent => parent.name),
  }

  for bond in Bond.all {
    if @theme_of(bond) == theme { entry.synonyms.push(bond.name) }
  }

  entry
}

fn Show.entry(self) -> FandomEntry {
  cast = Person.all.filter(person => person.home == self)
  FandomEntry {
    name: @name,
    synonyms: [synonym(@name)],
    characters: cast.map(person => {
      CharacterEntry { name: person.called, synonyms: [synonym(person.called)] }
    }),
  }
}

fn World.review(self, case: Case, asked: Style = :plain, tagged: Style = :plain) -> Review {
  definitions = Definitions {
    fandoms: Show.all.reversed().map(show => show.entry()),
    relationships: case.all_tags().flat_map(tag => @nicknames(tag)),
    themes: Theme.all.map(theme => @theme_entry(theme)),
  }

  setup = Setup {
    min_words: 100,
    hierarchy: definitions,
    recipients: [case.spell_recipient(asked)],
  }

  Exchange(setup).check(case.story.spell(tagged))
}

test "the verdict is the model's" (world: World, asked: Style, tagged: Style) {
  for case in world.cases() {
    review = world.review(case, asked, tagged)
    expect review.verdict == world.expected_verdict(case)
    if review.verdict is :ask_moderator { expect not review.questions_for_moderator.is_empty() }
    if review.verdict is :accept and world.first_filled(case) is some(at) {
      expect review.note_for_writer.contains("request {at + 1}.")
    }
  }
}

// Whole worlds seldom have both a near miss and nothing else wrong, so this has little else.
test "the verdict is the model's for a dislike that's close to the story's relationship" (
  world: World,
  bond: Bond,
  group: Group,
) {
  tag = Tag.relationship(bond, group)
  story = Draft([:here], [tag])
  others = world.requests.map(other => Prompt(other.shows, other.tags))
  for twist in Twist.all {
    unwanted: List<Tag> = [tag.twisted(twist)]
    for case in [
      Case { story, requests: [Prompt([:here])] + others, unwanted: TagList { known: unwanted } },
      Case { story, requests: [Prompt([:here], unwanted: unwanted)] },
    ] {
      expect world.review(case).verdict == world.expected_verdict(case)
    }
  }
}

// This goes by who was meant, and not by the model's rule for settling a name.
test "nobody gets a pairing from one show that they ruled out, whichever shows are named" (
  world: World,
  bond: Bond,
) {
  for home in [Show.here, Show.there] {
    // The last of each cast has a name of their own, which tells a reader where the pair is from.
    cast = Person.all.filter(person => person.home == home)
    pair: Group = [cast[0], cast[2]].map(person => Mention { person, says_show: false })
    short = Tag.relationship(bond, pair)
    full = Tag.relationship(bond, pair.map(mention => Mention { ..mention, says_show: true }))
    for shows in world.requests.map(request => request.shows) {
      for (tagged, disliked) in [(short, full), (full, short), (short, short)] {
        story = Draft(shows + world.own.shows, [tagged])
        for case in [
          Case { story, requests: [Prompt(shows)], unwanted: TagList { known: [disliked] } },
          Case { story, requests: [Prompt(shows, unwanted: [disliked])] },
        ] {
          expect world.review(case).verdict is not :accept
        }
      }
    }
  }
}

fn Case.has_unclear_sign_up(self) -> Bool {
  @dislikes().has_unclear
    or @requests.any(request => request.wanted().is_unclear() or request.dislikes().has_unclear)
}

test "synonyms, nicknames and the order of characters change nothing, not even a note" (
  world: World,
  asked: Style,
  tagged: Style,
) {
  for case in world.cases() {
    // A question quotes an unclear name as it was typed.
    quotes_a_synonym = (tagged is :synonyms and case.story.content().is_unclear())
      or (asked is :synonyms and case.has_unclear_sign_up())
    if not quotes_a_synonym {
      expect world.review(case, asked, tagged) == world.review(case)
    }
  }
}

fn is_direction_mark(c: Char) -> Bool {
  c is '\u{61c}' | '\u{200e}' | '\u{200f}' | '\u{202a}'..='\u{202e}' | '\u{2066}'..='\u{2069}'
}

fn is_signed_by_quill(title: Str) -> Bool {
  var letters = ""
  for c in unicode.upper(unicode.nfkd(title)).chars {
    if unicode.is_letter(c) or unicode.is_digit(c) { letters.push_char(c) }
  }

  letters.contains("QUILL")
}

// Spaces out the words that show, a character at a time.
fn on_one_line(title: Str) -> Text {
  var line = "", word = "", shows = false
  for c in "{title} ".chars {
    if not c.is_space() {
      if unicode.category(c) is :control or is_direction_mark(c) { continue }
      word.push_char(c)
      shows = shows or not unicode.is_default_ignorable(c)
      continue
    }

    if shows {
      line.add(if line.is_empty() { word } else { " {word}" })
    }

    word = ""
    shows = false
  }

  line
}

test "a title changes nothing but the recipient's message, even if it reads like a tag" (
  world: World,
  typed: Text,
) {
  for case in world.cases() {
    untitled = world.review(case)
    recipient = case.spell_recipient(:plain)
    for title in [typed] + recipient.unwanted + recipient.requests[0].tags {
      shown = on_one_line(title)
      is_given = not shown.is_empty() and not is_signed_by_quill(shown)
      message = untitled.message_for_recipient.map(text => {
        if is_given { text.replace("ready: ", "ready: “{shown}”, ") } else { text }
      })

      expect world.review(Case { ..case, story: Draft { ..case.story, title } })
        == Review { ..untitled, message_for_recipient: message }
    }
  }
}

// Unknown tags and shared names.

// Where an unknown tag can be. A setting is the story's unless it has a request's position.
type Place = setting(request: Size?) | list(WhichList)
type WhichList = story | wanted(request: Size) | unwanted(request: Size) | recipient

fn Case.places(self) -> List<Place> {
  var places: List<Place> = [:list(:recipient), :setting(none), :list(:story)]
  for at in 0..@requests.size {
    places.append([:setting(at), :list(:wanted(at)), :list(:unwanted(at))])
  }

  places
}

fn Case.setting(self, request: Size?) -> edit Setting {
  if request is some(at) { @requests[at].setting } else { @story.setting }
}

fn Case.list(self, which: WhichList) -> edit TagList {
  match which {
    :story => @story.tags
    :wanted(at) => @requests[at].tags
    :unwanted(at) => @requests[at].unwanted
    :recipient => @unwanted
  }
}

fn Case.with_unknown(take self, place: Place) -> Case {
  var case = self
  match place {
    :setting(request) => case.setting(request).has_unknown = true
    :list(which) => case.list(which).has_unknown = true
  }

  case
}

// Returns the case with each thing that an unknown tag in this place might turn out to be. The tags
// that are likeliest to matter are the themes and those that the case has somewhere else.
fn Case.with_each_meaning(self, place: Place, other: Tag) -> List<Case> {
  likely = [other] + @all_tags() + Theme.all.map(theme => Tag.theme(theme))
  match place {
    :setting(request) => Show.all.map(show => {
      var case = copy self
      case.setting(request).shows.push(show)
      case
    })
    :list(which) => likely.map(tag => {
      var case = copy self
      case.list(which).known.push(tag)
      case
    })
  }
}

// Adds its show to each name that's unclear without it.
fn Setting.clarified(self, list: TagList) -> TagList {
  known = list.known.map(tag => match tag {
    :theme(_) => tag
    :person(mention) => Tag.person(@clarify(mention))
    :relationship(bond, group) =>
      Tag.relationship(bond, group.map(mention => @clarify(mention, group)))
  })

  TagList { ..list, known }
}

fn Setting.clarify(self, mention: Mention, group: [Mention] = []) -> Mention {
  if @identify(mention, group) is none { Mention { ..mention, says_show: true } } else { mention }
}

test "the verdict is the model's, with unknown tags in any one or two places" (
  world: World,
  second: u8,
) {
  for case in world.cases() {
    places = case.places()
    for place in places {
      once = case.with_unknown(place)
      expect world.review(once).verdict == world.expected_verdict(once)
      twice = once.with_unknown(places[Int(second) % places.size])
      expect world.review(twice).verdict == world.expected_verdict(twice)
    }
  }
}

// The next three tests don't depend on the model's verdict, which could share a mistake with the
// code.

test "accept and revise stand, whatever an unknown tag turns out to mean" (
  world: World,
  meant: Tag,
) {
  for case in world.cases() {
    for place in case.places() {
      before = world.review(case.with_unknown(place)).verdict
      if before is :ask_moderator { continue }
      for settled in case.with_each_meaning(place, meant) {
        expect world.review(settled).verdict == before
      }
    }
  }
}

test "accept and revise stand, whoever a shared name turns out to mean" (world: World) {
  for case in world.cases() {
    before = world.review(case).verdict
    if before is :ask_moderator { continue }
    story = Draft { ..case.story, tags: case.story.setting.clarified(case.story.tags) }
    requests = case.requests.map(request => {
      Prompt { ..request, tags: request.setting.clarified(request.tags) }
    })

    expect world.review(Case { ..case, story }).verdict == before
    expect world.review(Case { ..case, requests }).verdict == before
    expect world.review(Case { ..case, story, requests }).verdict == before
    unwanted = case.requested_setting().clarified(case.unwanted)
    expect world.review(Case { ..case, unwanted }).verdict == before
    expect world.review(Case { ..case, story, requests, unwanted }).verdict == before
    listed = case.requests.map(request => {
      Prompt { ..request, unwanted: request.setting.clarified(request.unwanted) }
    })

    expect world.review(Case { ..case, requests: listed }).verdict == before
  }
}

test "a story is accepted exactly when one request would take it, without the others' lists" (
  world: World,
) {
  for case in world.cases() {
    is_accepted = world.review(case).verdict is :accept
    expect is_accepted == case.requests.any(request => {
      // An unknown tag keeps the others from being filled, while their shows still settle names.
      requests = case.requests.map(other => {
        if other == request {
          other
        } else {
          Prompt { setting: other.setting, tags: TagList { ..other.tags, has_unknown: true } }
        }
      })

      world.review(Case { ..case, requests }).verdict is :accept
    })
  }
}

test "a writer who's told what's missing hears of any tag that wasn't understood" (world: World) {
  for case in world.cases() {
    for place in [Place.setting(none), Place.list(:story)] {
      note = world.review(case.with_unknown(place)).note_for_writer
      if note.contains("still needs") { expect note.contains("“Mystery”") }
    }
  }
}
