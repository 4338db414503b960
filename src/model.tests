// Compares the whole library, from typed tags to the verdict, with a plain model of the spec. The
// world is tiny, so that generated requests and stories often overlap.
import unicode
import ../exchange { Exchange, Recipient, Request, Review, Setup, Story }
import ./hierarchy { CharacterEntry, Definitions, FandomEntry, RelationshipEntry, ThemeEntry }
import ./judge { Verdict }

type Theme = angst | grief | loss | peril
type Show = here | there | moon

// Two shows each have a Sam and a Mira, and the third has no cast of its own.
table Person | called: Str | home: Show {
  sam        | "Sam"       | :here
  mira       | "Mira"      | :here
  jo         | "Jo"        | :here
  other_sam  | "Sam"       | :there
  other_mira | "Mira"      | :there
  vega       | "Vega"      | :there
}

// A person's name, which is followed by their show if `says_show` is set.
data Mention { person: Person, says_show: Bool }

type Bond = romance | friendship
type Group = List<Mention> where 2 <= it.size <= 3
type Tag = theme(Theme) | person(Mention) | relationship(Bond, Group)
type Few = List<Tag> where it.size <= 2
type Shows = List<Show> where it.size <= 2
type Themes = List<Theme> where it.size <= 2

// A dislike that's drawn freely seldom meets the story, so most are made from one of its tags.
type Dislike = free(Tag) | from_story(u8, Twist)
type Twist = unchanged | without_first | other_bond | first_twice
type Dislikes = List<Dislike> where it.size <= 2

// The tags of a story or a request.
data Sheet {
  shows: List<Show>,
  tags: List<Tag>,
  has_unknown_show: Bool = false,
  has_unknown_tag: Bool = false,
  unwanted: List<Tag> = [],  // a request's own list
  has_unknown_dislike: Bool = false,
}

data SmallSheet { shows: Shows, tags: Few }
data SmallRequest { shows: Shows, tags: Few, dislikes: Dislikes }
type Requests = List<SmallRequest> where 1 <= it.size <= 3

data World {
  links: List<(Theme, Theme)>,  // The later theme is beneath the earlier, so there are no cycles.
  romance_theme: Theme?,        // the one that has "Romance" as a synonym
  friendship_theme: Theme?,
  favorite: u8,  // which reading of a tag like "Sam/Mira" has it as a nickname
  requests: Requests,
  unwanted: Themes,
  other_dislikes: Dislikes,
  own: SmallSheet,
  borrowed_shows: u8,  // The story also has each requested show that this has a bit for.
  borrowed_tags: u8,
  is_short: Bool,
}

// A story and its recipient's sign-up.
data Gift {
  story: Sheet,
  requests: List<Sheet>,
  unwanted: List<Tag>,
  is_short: Bool,
  has_unknown_dislike: Bool = false,
  title: Text? = none,
}

fn picked<T: Copy>(items: [T], bits: u8) -> List<T> {
  var kept = List<T>()
  for at, item in items {
    if ((bits >> at) & 1) == 1 { kept.push(item) }
  }

  kept
}

// Most generated gifts would be refused for their length or their shows. So each is also tried at
// full length, and then with everything set in the same shows. So are dislikes of any kind, in the
// recipient's list, in the requests' lists and in both.
fn World.gifts(self) -> List<Gift> {
  gift = Gift {
    story: Sheet {
      shows: @own.shows + picked(@requests.flat_map(request => request.shows), @borrowed_shows),
      tags: @own.tags + picked(@requests.flat_map(request => request.tags), @borrowed_tags),
    },
    requests: @requests.map(request => Sheet { shows: request.shows, tags: request.tags }),
    unwanted: @unwanted.map(theme => Tag.theme(theme)),
    is_short: @is_short,
  }

  long = Gift { ..gift, is_short: false }
  picky = Gift { ..long, unwanted: long.story.tags_for(@other_dislikes) }
  requests = @requests.map(request => Sheet {
    shows: request.shows,
    tags: request.tags,
    unwanted: long.story.tags_for(request.dislikes),
  })

  [
    gift,
    long,
    long.set_in([:here]),
    long.set_in([:there]),
    long.set_in([:here, :there]),
    picky,
    picky.set_in([:here]),
    Gift { ..long, requests, unwanted: [] },
    Gift { ..long, requests, unwanted: [] }.set_in([:there]),
    Gift { ..picky, requests }.set_in([:here]),
  ]
}

fn Sheet.tags_for(self, dislikes: [Dislike]) -> List<Tag> {
  dislikes.filter_map(dislike => match dislike {
    :free(tag) => some(tag)
    :from_story(at, twist) => @pick_tag(at).map(tag => tag.twisted(twist))
  })
}

fn Sheet.pick_tag(self, at: u8) -> Tag? {
  if @tags.is_empty() { none } else { @tags[Int(at) % @tags.size] }
}

fn Tag.twisted(self, twist: Twist) -> Tag {
  :relationship(bond, group) = self else return self
  match twist {
    :unchanged => self
    :without_first if group is [_, other] => :person(other)
    :without_first => :relationship(bond, copy group[1..])
    :other_bond => :relationship(if bond is :romance { :friendship } else { :romance }, group)
    :first_twice => :relationship(bond, [group[0], group[0]])
  }
}

fn Gift.set_in(self, shows: List<Show>) -> Gift {
  Gift {
    ..self,
    story: Sheet { ..@story, shows },
    requests: @requests.map(request => Sheet { ..request, shows }),
  }
}

fn Gift.all_tags(self) -> List<Tag> {
  @story.tags + @requests.flat_map(request => request.tags + request.unwanted) + @unwanted
}

fn World.parents(self, theme: Theme) -> List<Theme> {
  Theme.all.filter(other => {
    Int(other) < Int(theme) and (@links.has((theme, other)) or @links.has((other, theme)))
  })
}

fn World.theme_of(self, bond: Bond) -> Theme? {
  if bond is :romance { @romance_theme } else { @friendship_theme }
}

// The model.

type Thing = show(Show) | theme(Theme) | person(Person) | relationship(Bond, List<Person>)

fn Mention.could_be(self) -> List<Person> {
  if @says_show { return [@person] }
  Person.all.filter(other => other.called == @person.called)
}

// `group` is the relationship that the mention is in, if any.
fn Sheet.identify(self, mention: Mention, group: [Mention] = []) -> Person? {
  namesakes = mention.could_be()
  if namesakes is [only] { return only }
  visitors = group.filter_map(other => @identify(other)).filter(other => not @shows.has(other.home))
  if visitors.any(visitor => namesakes.any(person => person.home == visitor.home)) { return none }

  local = namesakes.filter(person => @shows.has(person.home))
  if local is [only] and not @has_unknown_show { only } else { none }
}

// Returns none if the tag is unclear.
fn Sheet.understand(self, tag: Tag) -> Thing? {
  match tag {
    :theme(theme) => Thing.theme(theme)
    :person(mention) => Thing.person(try @identify(mention))
    :relationship(bond, group) => {
      people = group.filter_map(mention => @identify(mention, group))
      if people.size == group.size { Thing.relationship(bond, people) } else { none }
    }
  }
}

fn Sheet.things(self) -> List<Thing> { @shows.map(show => Thing.show(show)) + @entries() }

fn Sheet.has_unclear_tag(self) -> Bool {
  @has_unknown_tag or @tags.any(tag => @understand(tag) is none)
}

fn Sheet.is_unclear(self) -> Bool { @has_unknown_show or @has_unclear_tag() }

fn World.is_within(self, theme: Theme, broader: Theme) -> Bool {
  theme == broader or @parents(theme).any(parent => @is_within(parent, broader))
}

fn World.counts_as(self, thing: Thing, wanted: Thing) -> Bool {
  match (thing, wanted) {
    (:theme(theme), :theme(broader)) => @is_within(theme, broader)
    (:relationship(_, people), :person(person)) => people.has(person)
    (:relationship(bond, _), :theme(broader)) => {
      @theme_of(bond) is some(theme) and @is_within(theme, broader)
    }
    (:relationship(bond, people), :relationship(wanted_bond, others)) => {
      bond == wanted_bond and Person.all.all(person => {
        people.count(each => each == person) == others.count(each => each == person)
      })
    }
    else => thing == wanted
  }
}

fn World.has(self, sheet: Sheet, wanted: Thing) -> Bool {
  sheet.things().any(thing => @counts_as(thing, wanted))
}

fn World.might_have(self, sheet: Sheet, wanted: Thing) -> Bool {
  @has(sheet, wanted)
    or if wanted is :show(_) { sheet.has_unknown_show } else { sheet.has_unclear_tag() }
}

// The recipient's list, with the shows that settle its shared names.
fn Gift.dislikes(self) -> Sheet {
  is_anywhere = @requests.any(request => request.shows.is_empty() or request.has_unknown_show)
  Sheet {
    shows: if is_anywhere { [] } else { @requests.flat_map(request => request.shows) },
    tags: @unwanted,
    has_unknown_tag: @has_unknown_dislike,
  }
}

// A request's own list, which is read with that request's shows.
fn Sheet.dislikes(self) -> Sheet {
  Sheet {
    shows: if @has_unknown_show { [] } else { @shows },
    tags: @unwanted,
    has_unknown_tag: @has_unknown_dislike,
  }
}

fn Sheet.entries(self) -> List<Thing> { @tags.filter_map(tag => @understand(tag)) }

fn World.excludes(self, dislike: Thing, sheet: Sheet) -> Bool {
  :relationship(bond, people) = dislike else return @has(sheet, dislike)
  sheet.things().any(thing => {
    thing is :relationship(tagged_bond, tagged) and tagged_bond == bond and has_each(tagged, people)
  })
}

// Crosses off the people one at a time, so that nobody counts twice.
fn has_each(group: [Person], people: [Person]) -> Bool {
  var left = copy group
  for person in people {
    at = left.find(person) else return false
    _ = left.remove(at)
  }

  true
}

fn World.certainly_passes(self, story: Sheet, list: Sheet) -> Bool {
  not list.has_unclear_tag()
    and not list.entries().any(dislike => @excludes(dislike, story))
    and (list.tags.is_empty() or not story.is_unclear())
}

fn World.is_barred(self, story: Sheet, request: Sheet) -> Bool {
  not request.is_unclear() and request.dislikes().entries().any(dislike => {
    @excludes(dislike, story) and not @excludes(dislike, request)
  })
}

// Returns the position of the first request that the story fills, and whose list it passes.
fn World.first_filled(self, gift: Gift) -> Size? {
  gift.requests.find_where(request => {
    not request.is_unclear()
      and request.things().all(each => @has(gift.story, each))
      and @certainly_passes(gift.story, request.dislikes())
  })
}

fn World.expected_verdict(self, gift: Gift) -> Verdict {
  story = gift.story
  in_reach = gift.requests.filter(request => {
    request.things().all(each => @might_have(story, each)) and not @is_barred(story, request)
  })

  disliked = gift.dislikes().entries().filter(dislike => @excludes(dislike, story))
  is_excused = disliked.all(dislike => {
    in_reach.any(request => request.is_unclear() or @excludes(dislike, request))
  })

  if gift.is_short or in_reach.is_empty() or not is_excused { return :revise }

  is_filled = @first_filled(gift) is not none
  if is_filled and @certainly_passes(story, gift.dislikes()) { :accept } else { :ask_moderator }
}

// The same world, as people would type it.

type Style = plain | synonyms | nicknames | reversed | rotated

// It's the name backward, so that synonyms sort in another order than main names.
fn synonym(name: Str) -> Text { name.bytes.reversed().utf8_lossy() }

fn spell_name(name: Str, style: Style) -> Text {
  if style is :synonyms { " {synonym(name).upper_ascii()}" } else { name }
}

fn Mention.spell(self, style: Style) -> Text {
  name = spell_name(@person.called, style)
  if @says_show { "{name} ({spell_name(@person.home.name, style).trim()})" } else { name }
}

fn spell_group(bond: Bond, group: [Mention], style: Style = :plain) -> Text {
  ordered: List<Mention> = match style {
    :plain | :synonyms | :nicknames => group
    :reversed => group.reversed()
    :rotated => group[1..] + group[..1]
  }

  ordered.map(mention => mention.spell(style)).join(if bond is :romance { "/" } else { " & " })
}

fn nickname(bond: Bond, people: [Person]) -> Text {
  "The {bond.name} of {people.map(person => person.name).join(", ")}"
}

fn unknown_if(is_wanted: Bool) -> List<Text> {
  if is_wanted { ["Mystery"] } else { [] }
}

fn Sheet.spell(self, style: Style) -> Request {
  Request {
    fandoms: @shows.map(show => spell_name(show.name, style)) + unknown_if(@has_unknown_show),
    tags: @spell_tags(style),
    unwanted: @dislikes().spell_tags(style),
  }
}

fn Sheet.spell_tags(self, style: Style) -> List<Text> {
  @tags.map(tag => @spell_tag(tag, style)) + unknown_if(@has_unknown_tag)
}

fn Sheet.spell_tag(self, tag: Tag, style: Style) -> Text {
  if style is :nicknames and @understand(tag) is some(:relationship(bond, people)) {
    return nickname(bond, people)
  }

  match tag {
    :theme(theme) => spell_name(theme.name, style)
    :person(mention) => mention.spell(style)
    :relationship(bond, group) => spell_group(bond, group, style)
  }
}

fn readings(group: [Mention]) -> List<List<Person>> {
  first = group.first() else return [[]]
  first.could_be().flat_map(person => readings(group[1..]).map(rest => [person] + rest))
}

// Each relationship that the tag could mean has a nickname, and one has the tag's own names too.
fn World.nicknames(self, tag: Tag) -> List<RelationshipEntry> {
  :relationship(bond, group) = tag else return []
  var entries = readings(group).map(people => RelationshipEntry {
    name: spell_group(bond, people.map(person => Mention { person, says_show: true })),
    synonyms: [nickname(bond, people)],
  })

  bare = group.map(mention => Mention { ..mention, says_show: false })
  entries[Int(@favorite) % entries.size].synonyms.push(spell_group(bond, bare))
  entries
}

fn World.theme_entry(self, theme: Theme) -> ThemeEntry {
  var entry = ThemeEntry {
    name: theme.name,
    synonyms: [synonym(theme.name)],
    broader: @parents(theme).map(parent => parent.name),
  }

  for bond in Bond.all {
    if @theme_of(bond) == theme { entry.synonyms.push(bond.name) }
  }

  entry
}

fn Show.entry(self) -> FandomEntry {
  cast = Person.all.filter(person => person.home == self)
  FandomEntry {
    name: @name,
    synonyms: [synonym(@name)],
    characters: cast.map(person => {
      CharacterEntry { name: person.called, synonyms: [synonym(person.called)] }
    }),
  }
}

fn World.review(self, gift: Gift, asked: Style = :plain, tagged: Style = :plain) -> Review {
  definitions = Definitions {
    fandoms: Show.all.reversed().map(show => show.entry()),
    relationships: gift.all_tags().flat_map(tag => @nicknames(tag)),
    themes: Theme.all.map(theme => @theme_entry(theme)),
  }

  recipient = Recipient {
    name: "Juniper",
    requests: gift.requests.map(request => request.spell(asked)),
    unwanted: gift.dislikes().spell_tags(asked),
  }

  Request { fandoms, tags, .. } = gift.story.spell(tagged)
  checker = Exchange(Setup { min_words: 100, hierarchy: definitions, recipients: [recipient] })
  checker.check(Story {
    writer: "Quill",
    recipient: "Juniper",
    words: if gift.is_short { 99 } else { 100 },
    fandoms,
    tags,
    title: gift.title,
  })
}

test "the verdict is the model's" (world: World, asked: Style, tagged: Style) {
  for gift in world.gifts() {
    review = world.review(gift, asked, tagged)
    expect review.verdict == world.expected_verdict(gift)
    if review.verdict is :ask_moderator { expect not review.questions_for_moderator.is_empty() }
    if review.verdict is :accept and world.first_filled(gift) is some(at) {
      expect review.note_for_writer.contains("request {at + 1}.")
    }
  }
}

// Whole worlds seldom have both a near miss and nothing else wrong, so this has little else.
test "the verdict is the model's for a dislike that's close to the story's relationship" (
  world: World,
  bond: Bond,
  group: Group,
) {
  tag = Tag.relationship(bond, group)
  story = Sheet { shows: [:here], tags: [tag] }
  for twist in Twist.all {
    unwanted: List<Tag> = [tag.twisted(twist)]
    request = Sheet { shows: [:here], tags: [] }
    others = world.requests.map(other => Sheet { shows: other.shows, tags: other.tags })
    for gift in [
      Gift { story, requests: [request] + others, unwanted, is_short: false },
      Gift { story, requests: [Sheet { ..request, unwanted }], unwanted: [], is_short: false },
    ] {
      expect world.review(gift).verdict == world.expected_verdict(gift)
    }
  }
}

// This goes by who was meant, and not by the model's rule for settling a name.
test "nobody gets a pairing from one show that they ruled out, whichever shows are named" (
  world: World,
  bond: Bond,
) {
  for home in [Show.here, Show.there] {
    // The last of each cast has a name of their own, which tells a reader where the pair is from.
    cast = Person.all.filter(person => person.home == home)
    pair: Group = [cast[0], cast[2]].map(person => Mention { person, says_show: false })
    short = Tag.relationship(bond, pair)
    full = Tag.relationship(bond, pair.map(mention => Mention { ..mention, says_show: true }))
    for shows in world.requests.map(request => request.shows) {
      for (tagged, disliked) in [(short, full), (full, short), (short, short)] {
        story = Sheet { shows: shows + world.own.shows, tags: [tagged] }
        request = Sheet { shows, tags: [] }
        for gift in [
          Gift { story, requests: [request], unwanted: [disliked], is_short: false },
          Gift {
            story,
            requests: [Sheet { ..request, unwanted: [disliked] }],
            unwanted: [],
            is_short: false,
          },
        ] {
          expect world.review(gift).verdict is not :accept
        }
      }
    }
  }
}

fn Gift.has_unclear_sign_up(self) -> Bool {
  @dislikes().is_unclear()
    or @requests.any(request => request.is_unclear() or request.dislikes().is_unclear())
}

test "synonyms, nicknames and the order of characters change nothing, not even a note" (
  world: World,
  asked: Style,
  tagged: Style,
) {
  for gift in world.gifts() {
    // A question quotes an unclear name as it was typed.
    quotes_a_synonym = (tagged is :synonyms and gift.story.is_unclear())
      or (asked is :synonyms and gift.has_unclear_sign_up())
    if not quotes_a_synonym {
      expect world.review(gift, asked, tagged) == world.review(gift)
    }
  }
}

fn is_direction_mark(c: Char) -> Bool {
  c is '\u{61c}' | '\u{200e}' | '\u{200f}' | '\u{202a}'..='\u{202e}' | '\u{2066}'..='\u{2069}'
}

fn is_signed_by_quill(title: Str) -> Bool {
  var letters = ""
  for c in unicode.upper(unicode.nfkd(title)).chars {
    if unicode.is_letter(c) or unicode.is_digit(c) { letters.push_char(c) }
  }

  letters.contains("QUILL")
}

// Spaces out the words that show, a character at a time.
fn on_one_line(title: Str) -> Text {
  var line = "", word = "", shows = false
  for c in "{title} ".chars {
    if not c.is_space() {
      if unicode.category(c) is :control or is_direction_mark(c) { continue }
      word.push_char(c)
      shows = shows or not unicode.is_default_ignorable(c)
      continue
    }

    if shows {
      line.add(if line.is_empty() { word } else { " {word}" })
    }

    word = ""
    shows = false
  }

  line
}

test "a title changes nothing but the recipient's message, even if it reads like a tag" (
  world: World,
  typed: Text,
) {
  for gift in world.gifts() {
    untitled = world.review(gift)
    for title in [typed]
        + gift.dislikes().spell_tags(:plain)
        + gift.requests[0].spell_tags(:plain) {
      shown = on_one_line(title)
      is_given = not shown.is_empty() and not is_signed_by_quill(shown)
      message = untitled.message_for_recipient.map(text => {
        if is_given { text.replace("ready: ", "ready: “{shown}”, ") } else { text }
      })

      expect world.review(Gift { ..gift, title })
        == Review { ..untitled, message_for_recipient: message }
    }
  }
}

// Unknown tags and shared names.

// A list that an unknown tag can be in. Sheet 0 is the story, and the rest are the requests.
type Place = shows(sheet: Size) | tags(sheet: Size) | own_dislikes(sheet: Size) | dislikes

fn Gift.places(self) -> List<Place> {
  var places: List<Place> = [:dislikes]
  for sheet in 0..=@requests.size { places.append([:shows(sheet), :tags(sheet)]) }
  for sheet in 1..=@requests.size { places.push(:own_dislikes(sheet)) }
  places
}

fn Gift.sheet(self, at: Size) -> edit Sheet {
  if at == 0 { @story } else { @requests[at - 1] }
}

fn Gift.with_unknown(take self, place: Place) -> Gift {
  var gift = self
  match place {
    :shows(at) => gift.sheet(at).has_unknown_show = true
    :tags(at) => gift.sheet(at).has_unknown_tag = true
    :own_dislikes(at) => gift.sheet(at).has_unknown_dislike = true
    :dislikes => gift.has_unknown_dislike = true
  }

  gift
}

// Returns the gift with each thing that an unknown tag in this place might turn out to be. The tags
// that are likeliest to matter are the themes and those that the gift has somewhere else.
fn Gift.with_each_meaning(self, place: Place, other: Tag) -> List<Gift> {
  likely = [other] + @all_tags() + Theme.all.map(theme => Tag.theme(theme))
  match place {
    :shows(at) => Show.all.map(show => {
      var gift = copy self
      gift.sheet(at).shows.push(show)
      gift
    })
    :tags(at) => likely.map(tag => {
      var gift = copy self
      gift.sheet(at).tags.push(tag)
      gift
    })
    :own_dislikes(at) => likely.map(tag => {
      var gift = copy self
      gift.sheet(at).unwanted.push(tag)
      gift
    })
    :dislikes => likely.map(tag => Gift { ..self, unwanted: @unwanted + [tag] })
  }
}

// Adds its show to each name that's unclear without it.
fn Sheet.clarified(self) -> Sheet {
  tags = @tags.map(tag => match tag {
    :theme(_) => tag
    :person(mention) => Tag.person(@clarify(mention))
    :relationship(bond, group) =>
      Tag.relationship(bond, group.map(mention => @clarify(mention, group)))
  })

  Sheet { ..self, tags }
}

fn Sheet.clarify(self, mention: Mention, group: [Mention] = []) -> Mention {
  if @identify(mention, group) is none { Mention { ..mention, says_show: true } } else { mention }
}

test "the verdict is the model's, with unknown tags in any one or two places" (
  world: World,
  second: u8,
) {
  for gift in world.gifts() {
    places = gift.places()
    for place in places {
      once = gift.with_unknown(place)
      expect world.review(once).verdict == world.expected_verdict(once)
      twice = once.with_unknown(places[Int(second) % places.size])
      expect world.review(twice).verdict == world.expected_verdict(twice)
    }
  }
}

// The next three tests don't depend on the model's verdict, which could share a mistake with the
// code.

test "accept and revise stand, whatever an unknown tag turns out to mean" (
  world: World,
  meant: Tag,
) {
  for gift in world.gifts() {
    for place in gift.places() {
      before = world.review(gift.with_unknown(place)).verdict
      if before is :ask_moderator { continue }
      for settled in gift.with_each_meaning(place, meant) {
        expect world.review(settled).verdict == before
      }
    }
  }
}

test "accept and revise stand, whoever a shared name turns out to mean" (world: World) {
  for gift in world.gifts() {
    before = world.review(gift).verdict
    if before is :ask_moderator { continue }
    story = gift.story.clarified()
    requests = gift.requests.map(request => request.clarified())
    expect world.review(Gift { ..gift, story }).verdict == before
    expect world.review(Gift { ..gift, requests }).verdict == before
    expect world.review(Gift { ..gift, story, requests }).verdict == before
    unwanted = gift.dislikes().clarified().tags
    expect world.review(Gift { ..gift, unwanted }).verdict == before
    expect world.review(Gift { ..gift, story, requests, unwanted }).verdict == before
    listed = gift.requests.map(request => Sheet {
      ..request,
      unwanted: request.dislikes().clarified().tags,
    })

    expect world.review(Gift { ..gift, requests: listed }).verdict == before
  }
}

test "a story is accepted exactly when one request would take it, without the others' lists" (
  world: World,
) {
  for gift in world.gifts() {
    is_accepted = world.review(gift).verdict is :accept
    expect is_accepted == gift.requests.any(request => {
      // An unknown tag keeps the others from being filled, while their shows still settle names.
      requests = gift.requests.map(other => {
        if other == request {
          other
        } else {
          Sheet { ..other, unwanted: [], has_unknown_tag: true }
        }
      })

      world.review(Gift { ..gift, requests }).verdict is :accept
    })
  }
}

test "a writer who's told what's missing hears of any tag that wasn't understood" (world: World) {
  for gift in world.gifts() {
    for place in [Place.shows(0), Place.tags(0)] {
      note = world.review(gift.with_unknown(place)).note_for_writer
      if note.contains("still needs") { expect note.contains("“Mystery”") }
    }
  }
}
