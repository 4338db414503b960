// Spells a generated case as people would type it, and has the library review it.
import ../../exchange { Exchange, Recipient, Request, Review, Setup, Story }
import ../hierarchy { CharacterEntry, Definitions, FandomEntry, RelationshipEntry, ThemeEntry }
import ./rules
import ./world {
  Bond, Case, Draft, Mention, Person, Prompt, Setting, Show, Tag, TagList, Theme, World,
}

pub type Style = plain | synonyms | nicknames | reversed | rotated

// It's the name backward, so that synonyms sort in another order than main names.
fn synonym(name: Str) -> Text { name.bytes.reversed().utf8_lossy() }

fn spell_name(name: Str, style: Style) -> Text {
  if style is :synonyms { " {synonym(name).upper_ascii()}" } else { name }
}

fn Mention.spell(self, style: Style) -> Text {
  name = spell_name(@person.called, style)
  if @says_show { "{name} ({spell_name(@person.home.name, style).trim()})" } else { name }
}

fn spell_group(bond: Bond, group: [Mention], style: Style = :plain) -> Text {
  ordered: List<Mention> = match style {
    :plain | :synonyms | :nicknames => group
    :reversed => group.reversed()
    :rotated => group[1..] + group[..1]
  }

  ordered.map(mention => mention.spell(style)).join(if bond is :romance { "/" } else { " & " })
}

fn nickname(bond: Bond, people: [Person]) -> Text {
  "The {bond.name} of {people.map(person => person.name).join(", ")}"
}

fn unknown_if(is_wanted: Bool) -> List<Text> {
  if is_wanted { ["Mystery"] } else { [] }
}

fn Setting.spell(self, style: Style) -> List<Text> {
  @shows.map(show => spell_name(show.name, style)) + unknown_if(@has_unknown)
}

fn Prompt.spell(self, style: Style) -> Request {
  Request {
    fandoms: @setting.spell(style),
    tags: @setting.spell_tags(@tags, style),
    unwanted: @setting.spell_tags(@unwanted, style),
  }
}

fn Draft.spell(self, style: Style) -> Story {
  Story {
    writer: "Quill",
    recipient: "Juniper",
    words: if @is_short { 99 } else { 100 },
    fandoms: @setting.spell(style),
    tags: @setting.spell_tags(@tags, style),
    title: @title,
  }
}

pub fn spell_recipient(case: Case, style: Style) -> Recipient {
  Recipient {
    name: "Juniper",
    requests: case.requests.map(request => request.spell(style)),
    unwanted: rules.requested_setting(case).spell_tags(case.unwanted, style),
  }
}

fn Setting.spell_tags(self, list: TagList, style: Style) -> List<Text> {
  list.known.map(tag => @spell_tag(tag, style)) + unknown_if(list.has_unknown)
}

fn Setting.spell_tag(self, tag: Tag, style: Style) -> Text {
  if style is :nicknames and rules.understand(self, tag) is some(:relationship(bond, people)) {
    return nickname(bond, people)
  }

  match tag {
    :theme(theme) => spell_name(theme.name, style)
    :person(mention) => mention.spell(style)
    :relationship(bond, group) => spell_group(bond, group, style)
  }
}

fn readings(group: [Mention]) -> List<List<Person>> {
  first = group.first() else return [[]]
  rules.could_be(first).flat_map(person => readings(group[1..]).map(rest => [person] + rest))
}

// Each relationship that the tag could mean has a nickname, and one has the tag's own names too.
fn World.nicknames(self, tag: Tag) -> List<RelationshipEntry> {
  :relationship(bond, group) = tag else return []
  var entries = readings(group).map(people => RelationshipEntry {
    name: spell_group(bond, people.map(person => Mention { person, says_show: true })),
    synonyms: [nickname(bond, people)],
  })

  bare = group.map(mention => Mention { ..mention, says_show: false })
  entries[Int(@favorite) % entries.size].synonyms.push(spell_group(bond, bare))
  entries
}

fn World.theme_entry(self, theme: Theme) -> ThemeEntry {
  var entry = ThemeEntry {
    name: theme.name,
    synonyms: [synonym(theme.name)],
    broader: @parents(theme).map(parent => parent.name),
  }

  for bond in Bond.all {
    if @theme_of(bond) == theme { entry.synonyms.push(bond.name) }
  }

  entry
}

fn Show.entry(self) -> FandomEntry {
  cast = Person.all.filter(person => person.home == self)
  FandomEntry {
    name: @name,
    synonyms: [synonym(@name)],
    characters: cast.map(person => {
      CharacterEntry { name: person.called, synonyms: [synonym(person.called)] }
    }),
  }
}

pub fn review_of(
  world: World,
  case: Case,
  asked: Style = :plain,
  tagged: Style = :plain,
) -> Review {
  definitions = Definitions {
    fandoms: Show.all.reversed().map(show => show.entry()),
    relationships: case.all_tags().flat_map(tag => world.nicknames(tag)),
    themes: Theme.all.map(theme => world.theme_entry(theme)),
  }

  setup = Setup {
    min_words: 100,
    hierarchy: definitions,
    recipients: [spell_recipient(case, asked)],
  }

  Exchange(setup).check(case.story.spell(tagged))
}
