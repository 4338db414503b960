// Compares the whole library, from typed tags to the verdict, with a plain model of the spec. The
// world is tiny, so that generated requests and stories often overlap.
import ./exchange { Exchange, Recipient, Request, Review, Setup, Story }
import ./hierarchy { CharacterEntry, Definitions, FandomEntry, ThemeEntry }
import ./judge { Verdict }

type Theme = angst | grief | loss | peril
type Person = sam | mira | jo
type Group = List<Person> where 2 <= it.size <= 3
type Tag = theme(Theme) | person(Person) | romance(Group) | friendship(Group)
type Few = List<Tag> where it.size <= 2
type Requests = List<Few> where 1 <= it.size <= 3
type Themes = List<Theme> where it.size <= 2

// A link puts its later theme beneath its earlier one, so there are no cycles. Besides its own
// tags, the story has each requested tag that `borrowed` has a bit for.
data World {
  links: List<(Theme, Theme)>,
  requests: Requests,
  unwanted: Themes,
  own_tags: Few,
  borrowed: u8,
  is_short: Bool,
}

fn World.story(self) -> List<Tag> {
  var story: List<Tag> = @own_tags
  for at, tag in @requests.flat_map(request => request) {
    if ((@borrowed >> at) & 1) == 1 { story.push(tag) }
  }

  story
}

fn World.parents(self, theme: Theme) -> List<Theme> {
  Theme.all.filter(other => {
    Int(other) < Int(theme) and (@links.has((theme, other)) or @links.has((other, theme)))
  })
}

// The model.

fn World.is_within(self, theme: Theme, broader: Theme) -> Bool {
  theme == broader or @parents(theme).any(parent => @is_within(parent, broader))
}

fn World.counts_as(self, tag: Tag, wanted: Tag) -> Bool {
  match (tag, wanted) {
    (:theme(theme), :theme(broader)) => @is_within(theme, broader)
    (:person(person), :person(other)) => person == other
    (:romance(group), :person(person)) | (:friendship(group), :person(person)) => group.has(person)
    (:romance(a), :romance(b)) | (:friendship(a), :friendship(b)) => {
      Person.all.all(person => a.count(each => each == person) == b.count(each => each == person))
    }
    else => false
  }
}

fn World.has(self, story: [Tag], wanted: Tag) -> Bool { story.any(tag => @counts_as(tag, wanted)) }

fn World.expected_verdict(self) -> Verdict {
  story = @story()
  filled = @requests.filter(request => request.all(wanted => @has(story, wanted)))
  disliked = @unwanted.filter(theme => @has(story, :theme(theme)))
  if @is_short or filled.is_empty() { return :revise }
  if disliked.is_empty() { return :accept }

  was_asked_for = disliked.all(theme => filled.any(request => @has(request, :theme(theme))))
  if was_asked_for { :ask_moderator } else { :revise }
}

// The same world, as people would type it.

type Style = plain | synonyms | reversed | rotated

// It's the name backward, so that synonyms sort in another order than main names.
fn synonym(name: Str) -> Text { name.bytes.reversed().utf8_lossy() }

fn spell_name(name: Str, style: Style) -> Text {
  if style is :synonyms { " {synonym(name).upper_ascii()}" } else { name }
}

fn spell_group(group: [Person], sign: Str, style: Style) -> Text {
  ordered: List<Person> = match style {
    :plain | :synonyms => group
    :reversed => group.reversed()
    :rotated => group[1..] + group[..1]
  }

  ordered.map(person => spell_name(person.name, style)).join(sign)
}

fn spell(tag: Tag, style: Style) -> Text {
  match tag {
    :theme(theme) => spell_name(theme.name, style)
    :person(person) => spell_name(person.name, style)
    :romance(group) => spell_group(group, "/", style)
    :friendship(group) => spell_group(group, " & ", style)
  }
}

// Both fandoms have the same cast, so every character's name is shared.
fn World.definitions(self) -> Definitions {
  characters =
    Person.all.map(person => CharacterEntry { name: person.name, synonyms: [synonym(person.name)] })
  Definitions {
    fandoms: [FandomEntry { name: "There", characters }, FandomEntry { name: "Here", characters }],
    themes: Theme.all.map(theme => ThemeEntry {
      name: theme.name,
      synonyms: [synonym(theme.name)],
      broader: @parents(theme).map(parent => parent.name),
    }),
  }
}

fn World.review(
  self,
  asked: Style = :plain,
  tagged: Style = :plain,
  extra: List<Text> = [],
) -> Review {
  recipient = Recipient {
    name: "Juniper",
    requests: @requests.map(request => Request {
      fandoms: ["Here"],
      tags: request.map(tag => spell(tag, asked)),
    }),
    unwanted: @unwanted.map(theme => spell_name(theme.name, asked)),
  }

  checker = Exchange(Setup { min_words: 100, hierarchy: @definitions(), recipients: [recipient] })
  checker.check(Story {
    writer: "Quill",
    recipient: "Juniper",
    words: if @is_short { 99 } else { 100 },
    fandoms: ["Here"],
    tags: @story().map(tag => spell(tag, tagged)) + extra,
  })
}

test "the verdict is the model's" (world: World, asked: Style, tagged: Style) {
  expect world.review(asked, tagged).verdict == world.expected_verdict()
  long_enough = World { ..world, is_short: false }
  expect long_enough.review(asked, tagged).verdict == long_enough.expected_verdict()
}

test "synonyms and the order of characters change nothing, not even a note" (
  world: World,
  asked: Style,
  tagged: Style,
) {
  expect world.review(asked, tagged) == world.review()
}

test "accept and revise stand, whatever an unknown tag turns out to mean" (
  world: World,
  meant: Tag,
) {
  before = world.review(extra: ["Mystery"]).verdict
  after = world.review(extra: [spell(meant, :plain)]).verdict
  if before is not :ask_moderator { expect after == before }
}
