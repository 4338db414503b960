// The exchanges that the model's tests generate. The world is tiny, so that requests and stories
// often overlap.

pub type Theme = angst | grief | loss | peril
pub type Show = here | there | moon

// Two shows each have a Sam and a Mira, and the third has no cast of its own.
pub table Person | called: Str | home: Show {
  sam            | "Sam"       | :here
  mira           | "Mira"      | :here
  jo             | "Jo"        | :here
  other_sam      | "Sam"       | :there
  other_mira     | "Mira"      | :there
  vega           | "Vega"      | :there
}

// A person's name, which is followed by their show if `says_show` is set.
pub data Mention { person: Person, says_show: Bool }

pub type Bond = romance | friendship
pub type Group = List<Mention> where 2 <= it.size <= 3
pub type Tag = theme(Theme) | person(Mention) | relationship(Bond, Group)
pub type FewTags = List<Tag> where it.size <= 2
pub type FewShows = List<Show> where it.size <= 2
pub type Themes = List<Theme> where it.size <= 2

// A dislike that's drawn freely seldom meets the story, so most are made from one of its tags.
pub type Dislike = free(Tag) | from_story(u8, Twist)
pub type Twist = unchanged | without_first | other_bond | first_twice
pub type Dislikes = List<Dislike> where it.size <= 2

pub data DrawnStory { shows: FewShows, tags: FewTags }
pub data DrawnRequest { shows: FewShows, tags: FewTags, dislikes: Dislikes }
pub type Requests = List<DrawnRequest> where 1 <= it.size <= 3

pub data World {
  links: List<(Theme, Theme)>,  // The later theme is beneath the earlier, so there are no cycles.
  romance_theme: Theme?,        // the one that has "Romance" as a synonym
  friendship_theme: Theme?,
  favorite: u8,  // which reading of a tag like "Sam/Mira" has it as a nickname
  requests: Requests,
  unwanted: Themes,
  other_dislikes: Dislikes,
  own: DrawnStory,
  borrowed_shows: u8,  // The story also has each requested show that this has a bit for.
  borrowed_tags: u8,
  is_short: Bool,
}

// The shows that a story or a request is set in. It may also name one that the hierarchy lacks.
pub data Setting { shows: List<Show>, has_unknown: Bool = false }

// Someone's tags or dislikes. They may also have listed one that the hierarchy lacks.
pub data TagList { known: List<Tag> = [], has_unknown: Bool = false }

// A story and a request, before they're spelled.
pub data Draft { setting: Setting, tags: TagList, is_short: Bool = false, title: Text? = none }
pub data Prompt { setting: Setting, tags: TagList, unwanted: TagList = TagList {} }

// A story and its recipient's sign-up.
pub data Case { story: Draft, requests: List<Prompt>, unwanted: TagList = TagList {} }

pub fn Draft.new(shows: List<Show>, tags: List<Tag>) -> Draft {
  Draft { setting: Setting { shows }, tags: TagList { known: tags } }
}

pub fn Prompt.new(shows: List<Show>, tags: List<Tag> = [], unwanted: List<Tag> = []) -> Prompt {
  Prompt {
    setting: Setting { shows },
    tags: TagList { known: tags },
    unwanted: TagList { known: unwanted },
  }
}

fn picked<T: Copy>(items: [T], bits: u8) -> List<T> {
  var kept = List<T>()
  for at, item in items {
    if ((bits >> at) & 1) == 1 { kept.push(item) }
  }

  kept
}

// Most generated stories would be refused for their length or their shows. So each is also tried at
// full length, and then with everything set in the same shows. So are dislikes of any kind, in the
// recipient's list, in the requests' lists and in both.
pub fn World.cases(self) -> List<Case> {
  story = Draft(
    @own.shows + picked(@requests.flat_map(request => request.shows), @borrowed_shows),
    @own.tags + picked(@requests.flat_map(request => request.tags), @borrowed_tags),
  )

  long = Case {
    story,
    requests: @requests.map(request => Prompt(request.shows, request.tags)),
    unwanted: TagList { known: @unwanted.map(theme => Tag.theme(theme)) },
  }

  picky = Case { ..long, unwanted: TagList { known: story.tags_for(@other_dislikes) } }
  requests = @requests.map(request => {
    Prompt(request.shows, request.tags, story.tags_for(request.dislikes))
  })

  [
    Case { ..long, story: Draft { ..story, is_short: @is_short } },
    long,
    long.set_in([:here]),
    long.set_in([:there]),
    long.set_in([:here, :there]),
    picky,
    picky.set_in([:here]),
    Case { story, requests },
    Case { story, requests }.set_in([:there]),
    Case { ..picky, requests }.set_in([:here]),
  ]
}

fn Draft.tags_for(self, dislikes: [Dislike]) -> List<Tag> {
  dislikes.filter_map(dislike => match dislike {
    :free(tag) => some(tag)
    :from_story(at, twist) => @pick_tag(at).map(tag => tag.twisted(twist))
  })
}

fn Draft.pick_tag(self, at: u8) -> Tag? {
  tags = @tags.known
  if tags.is_empty() { none } else { tags[Int(at) % tags.size] }
}

pub fn Tag.twisted(self, twist: Twist) -> Tag {
  :relationship(bond, group) = self else return self
  match twist {
    :unchanged => self
    :without_first if group is [_, other] => :person(other)
    :without_first => :relationship(bond, copy group[1..])
    :other_bond => :relationship(if bond is :romance { :friendship } else { :romance }, group)
    :first_twice => :relationship(bond, [group[0], group[0]])
  }
}

fn Case.set_in(self, shows: List<Show>) -> Case {
  setting = Setting { shows }
  Case {
    ..self,
    story: Draft { ..@story, setting },
    requests: @requests.map(request => Prompt { ..request, setting }),
  }
}

pub fn Case.all_tags(self) -> List<Tag> {
  @story.tags.known
    + @requests.flat_map(request => request.tags.known + request.unwanted.known)
    + @unwanted.known
}

pub fn World.parents(self, theme: Theme) -> List<Theme> {
  Theme.all.filter(other => {
    Int(other) < Int(theme) and (@links.has((theme, other)) or @links.has((other, theme)))
  })
}

pub fn World.theme_of(self, bond: Bond) -> Theme? {
  if bond is :romance { @romance_theme } else { @friendship_theme }
}
