// The moderator's tag hierarchy: what each spelling can mean, and what each meaning implies.
import graph
import json { Json }
import ./meaning { Meaning }
import ./names { Name }

// The hierarchy as the moderator writes it.
pub data Definitions { themes: List<ThemeEntry> = [] }

pub data ThemeEntry { name: Name, synonyms: List<Name> = [], broader: List<Name> = [] }

pub Definitions is Json

// A mistake in the definitions. Checking stories in spite of one could let an unwanted theme by.
pub type Error = name_taken(Text) | unclear_broader(theme: Text, broader: Text) | cycle(List<Text>)

pub fn Error.message(self) -> Text {
  match self {
    :name_taken(name) => "“{name}” is listed twice, or is also another entry's synonym"
    :unclear_broader(theme, broader) =>
      "“{theme}” is under “{broader}”, which doesn't name exactly one theme"
    :cycle(themes) => "these themes are beneath themselves: {themes.join(", ")}"
  }
}

// Finds meanings by their spellings. Several meanings may share one.
type Index { by_key: Map<Text, List<Meaning>> = Map() }

fn Index.add(edit self, spellings: [Name], meaning: Meaning) {
  for spelling in spellings {
    @by_key.get_or_insert(names.key(spelling), []).push_unique(meaning)
  }
}

fn Index.find(self, typed: Str) -> List<Meaning> { @by_key.get(names.key(typed)) else [] }

pub type Hierarchy { tags: Index = Index {}, broader: Map<Text, List<Meaning>> = Map() }

pub fn Hierarchy.new(definitions: Definitions) -> Hierarchy {
  var hierarchy = Hierarchy {}
  hierarchy.add_themes(definitions.themes)
  hierarchy
}

// Returns every theme that has this spelling.
pub fn Hierarchy.themes_named(self, typed: Str) -> List<Meaning> { @tags.find(typed) }

// Returns all that a story has if it has `meaning`, beginning with `meaning` itself.
pub fn Hierarchy.implied_by(self, meaning: Meaning) -> Set<Meaning> {
  graph.reachable([meaning], each => @directly_implied_by(each))
}

fn Hierarchy.directly_implied_by(self, meaning: Meaning) -> List<Meaning> {
  match meaning {
    :theme(name) => @broader.get(name) else []
  }
}

fn Hierarchy.add_themes(edit self, themes: [ThemeEntry]) {
  check_main_names(themes.map(theme => theme.spellings()))
  for theme in themes { @tags.add(theme.spellings(), :theme(theme.name)) }

  var links = List<(Text, Text)>()
  for theme in themes {
    for typed in theme.broader {
      found = @themes_named(typed)
      [:theme(broader)] = found else fail Error.unclear_broader(theme.name, typed)
      @broader.get_or_insert(theme.name, []).push(:theme(broader))
      links.push((theme.name, broader))
    }
  }

  main_names: List<Text> = themes.map(theme => theme.name)
  if graph.dependency_order(main_names, links) is :cycle(circle) { fail Error.cycle(circle) }
}

fn ThemeEntry.spellings(self) -> List<Name> { [@name] + @synonyms }

// Takes each entry's spellings, with its main name first. Entries may share a synonym, but a main
// name has to pick out one entry, or there might be no way to tag it.
fn check_main_names(entries: [List<Name>]) {
  var users = Map<Text, Int>()
  for spellings in entries {
    for key in Set.of(spellings.map(spelling => names.key(spelling))) { users.increment(key) }
  }

  for spellings in entries {
    if users.get(names.key(spellings[0])) != 1 { fail Error.name_taken(spellings[0]) }
  }
}
