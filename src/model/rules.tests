// A plain model of the spec, which gives the verdict for a generated case. It must share no code
// with the library, or one slip would change both.
import ../judge { Verdict }
import ./world {
  Bond, Case, Draft, Mention, Person, Prompt, Setting, Show, Tag, TagList, Theme, World,
}

pub type Thing = show(Show) | theme(Theme) | person(Person) | relationship(Bond, List<Person>)

pub fn could_be(mention: Mention) -> List<Person> {
  if mention.says_show { return [mention.person] }
  Person.all.filter(other => other.called == mention.person.called)
}

// `group` is the relationship that the mention is in, if any.
pub fn identify(setting: Setting, mention: Mention, group: [Mention] = []) -> Person? {
  namesakes = could_be(mention)
  if namesakes is [only] { return only }
  visitors = group
    .filter_map(other => identify(setting, other))
    .filter(other => not setting.shows.has(other.home))
  if visitors.any(visitor => namesakes.any(person => person.home == visitor.home)) { return none }

  local = namesakes.filter(person => setting.shows.has(person.home))
  if local is [only] and not setting.has_unknown { only } else { none }
}

// Returns none if the tag is unclear.
pub fn understand(setting: Setting, tag: Tag) -> Thing? {
  match tag {
    :theme(theme) => Thing.theme(theme)
    :person(mention) => Thing.person(try identify(setting, mention))
    :relationship(bond, group) => {
      people = group.filter_map(mention => identify(setting, mention, group))
      if people.size == group.size { Thing.relationship(bond, people) } else { none }
    }
  }
}

// The shows that settle the shared names in the recipient's list.
pub fn requested_setting(case: Case) -> Setting {
  settings = case.requests.map(request => request.setting)
  is_anywhere = settings.any(setting => setting.shows.is_empty() or setting.has_unknown)
  Setting { shows: if is_anywhere { [] } else { settings.flat_map(setting => setting.shows) } }
}

// What a list of tags is understood as.
data Entries { things: List<Thing>, has_unclear: Bool }

fn Setting.entries(self, list: TagList) -> Entries {
  things = list.known.filter_map(tag => understand(self, tag))
  Entries { things, has_unclear: list.has_unknown or things.size < list.known.size }
}

// What a story has, or a request asks for.
data Content { things: List<Thing>, has_unclear_show: Bool, has_unclear_tag: Bool }

fn Setting.content(self, tags: TagList) -> Content {
  entries = @entries(tags)
  Content {
    things: @shows.map(show => Thing.show(show)) + entries.things,
    has_unclear_show: @has_unknown,
    has_unclear_tag: entries.has_unclear,
  }
}

fn Content.is_unclear(self) -> Bool { @has_unclear_show or @has_unclear_tag }

fn Draft.content(self) -> Content { @setting.content(@tags) }
fn Prompt.wanted(self) -> Content { @setting.content(@tags) }
fn Prompt.dislikes(self) -> Entries { @setting.entries(@unwanted) }
fn Case.dislikes(self) -> Entries { requested_setting(self).entries(@unwanted) }

pub fn has_unclear_story(case: Case) -> Bool { case.story.content().is_unclear() }

pub fn has_unclear_sign_up(case: Case) -> Bool {
  case.dislikes().has_unclear
    or case.requests.any(request => request.wanted().is_unclear() or request.dislikes().has_unclear)
}

fn World.is_within(self, theme: Theme, broader: Theme) -> Bool {
  theme == broader or @parents(theme).any(parent => @is_within(parent, broader))
}

fn World.counts_as(self, thing: Thing, wanted: Thing) -> Bool {
  match (thing, wanted) {
    (:theme(theme), :theme(broader)) => @is_within(theme, broader)
    (:relationship(_, people), :person(person)) => people.has(person)
    (:relationship(bond, _), :theme(broader)) => {
      @theme_of(bond) is some(theme) and @is_within(theme, broader)
    }
    (:relationship(bond, people), :relationship(wanted_bond, others)) => {
      bond == wanted_bond and Person.all.all(person => {
        people.count(each => each == person) == others.count(each => each == person)
      })
    }
    else => thing == wanted
  }
}

fn World.has(self, content: Content, wanted: Thing) -> Bool {
  content.things.any(thing => @counts_as(thing, wanted))
}

fn World.might_have(self, content: Content, wanted: Thing) -> Bool {
  @has(content, wanted)
    or if wanted is :show(_) { content.has_unclear_show } else { content.has_unclear_tag }
}

fn World.excludes(self, dislike: Thing, content: Content) -> Bool {
  :relationship(bond, people) = dislike else return @has(content, dislike)
  content.things.any(thing => {
    thing is :relationship(tagged_bond, tagged) and tagged_bond == bond and has_each(tagged, people)
  })
}

// Crosses off the people one at a time, so that nobody counts twice.
fn has_each(group: [Person], people: [Person]) -> Bool {
  var left = copy group
  for person in people {
    at = left.find(person) else return false
    _ = left.remove(at)
  }

  true
}

fn World.certainly_passes(self, story: Content, dislikes: Entries) -> Bool {
  not dislikes.has_unclear
    and not dislikes.things.any(dislike => @excludes(dislike, story))
    and (dislikes.things.is_empty() or not story.is_unclear())
}

fn World.is_barred(self, story: Content, request: Prompt) -> Bool {
  not request.wanted().is_unclear() and request.dislikes().things.any(dislike => {
    @excludes(dislike, story) and not @excludes(dislike, request.wanted())
  })
}

// Returns the position of the first request that the story fills, and whose list it passes.
pub fn first_filled(world: World, case: Case) -> Size? {
  story = case.story.content()
  case.requests.find_where(request => {
    not request.wanted().is_unclear()
      and request.wanted().things.all(each => world.has(story, each))
      and world.certainly_passes(story, request.dislikes())
  })
}

pub fn expected_verdict(world: World, case: Case) -> Verdict {
  story = case.story.content()
  in_reach = case.requests.filter(request => {
    request.wanted().things.all(each => world.might_have(story, each))
      and not world.is_barred(story, request)
  })

  disliked = case.dislikes().things.filter(dislike => world.excludes(dislike, story))
  is_excused = disliked.all(dislike => {
    in_reach.any(
      request => request.wanted().is_unclear() or world.excludes(dislike, request.wanted())
    )
  })

  if case.story.is_short or in_reach.is_empty() or not is_excused { return :revise }

  is_filled = first_filled(world, case) is not none
  if is_filled and world.certainly_passes(story, case.dislikes()) {
    :accept
  } else {
    :ask_moderator
  }
}
