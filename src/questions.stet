// Which questions the moderator gets about a story.
part of judge

// How a story stands with a sign-up. `clashes` are those with the recipient's own list, and `open`
// is empty if the story is decided without the other requests.
data Standing { is_filled: Bool, clashes: List<Clash>, open: List<OpenRequest> }

// A request that the story might fill, and the clashes with its own list. Each of those has an
// excuse, or it would have barred the request.
data OpenRequest { at: Size, unwanted: read Tags, clashes: List<Clash> }

// Returns all of the moderator's questions, in the order that they're asked.
fn Standing.questions(
  self,
  hierarchy: Hierarchy,
  wishes: Wishes,
  contents: Contents,
) -> List<Question> {
  var questions = @questions_about_dislikes(wishes)
  if wishes.requests.is_empty() { questions.push(:no_requests) }
  if @depends_on_request_tags() {
    questions.append(contents.questions_about_request_tags(hierarchy, wishes.requests))
  }

  if @depends_on_story_tags(wishes) {
    questions.append(contents.doubts.map(doubt => Question.story_tag(doubt)))
  }

  questions
}

// Asks about the recipient's list, and then about each open request's.
fn Standing.questions_about_dislikes(self, wishes: Wishes) -> List<Question> {
  claim (result.size > 0)
    == (raises_a_question(wishes.unwanted, @clashes)
      or any request in @open { raises_a_question(request.unwanted, request.clashes) })

  var questions = @clashes.filter_map(clash => clash.question())
  questions.append(wishes.unwanted.doubts.map(doubt => Question.unwanted_tag(doubt)))
  for request in @open {
    for clash in request.clashes {
      if clash.question() is some(question) { questions.push_unique(question) }
    }

    doubts = request.unwanted.doubts
    questions.append(doubts.map(doubt => Question.unwanted_in_request(request.at, doubt)))
  }

  questions
}

fn Clash.question(self) -> Question? {
  match try @excuse {
    :called_for => :requested_and_unwanted(@dislike)
    :unclear_request => :perhaps_requested(@dislike)
  }
}

// Asks about the unclear tags in each request that the story might fill.
fn Contents.questions_about_request_tags(
  self,
  hierarchy: Hierarchy,
  requests: [Wish],
) -> List<Question> {
  claim (result.size > 0) == requests.any(request => @might_fill_unclear(hierarchy, request))

  var questions = List<Question>()
  for at, request in requests {
    if @might_fill_unclear(hierarchy, request) {
      questions.append(request.wanted.doubts.map(doubt => Question.request_tag(at, doubt)))
    }
  }

  questions
}

// A request's unclear tags matter if no request is filled yet, or if they're a clash's only excuse.
fn Standing.depends_on_request_tags(self) -> Bool {
  not @is_filled
    or rests_on_unclear_request(@clashes)
    or @open.any(request => rests_on_unclear_request(request.clashes))
}

fn rests_on_unclear_request(clashes: [Clash]) -> Bool {
  clashes.any(clash => clash.excuse == :unclear_request)
}

// The story's unclear tags matter if they might fill a request, or be on a list of dislikes.
fn Standing.depends_on_story_tags(self, wishes: Wishes) -> Bool {
  (not @is_filled and not @open.is_empty())
    or not wishes.unwanted.meanings.is_empty()
    or @open.any(request => not request.unwanted.is_empty())
}

fn Contents.open_requests(self, hierarchy: Hierarchy, requests: [Wish]) -> List<OpenRequest> {
  claim (result.size > 0) == requests.any(request => @might_fill(hierarchy, request))
  claim result.is_empty()
    == every request in requests { not is_in_reach(hierarchy, @certain, @doubts, request) }

  claim (any open in result { not open.unwanted.is_empty() }) == any request in requests {
    @might_fill(hierarchy, request) and not request.unwanted.is_empty()
  }

  claim (any open in result { raises_a_question(open.unwanted, open.clashes) })
    == any request in requests {
      @might_fill(hierarchy, request)
        and (request.unwanted.doubts.size > 0
          or any dislike in request.unwanted.meanings { is_hit(dislike, @certain) })
    }

  var open = List<OpenRequest>()
  for at, request in requests {
    if not @might_fill(hierarchy, request) { continue }
    clashes = @hits(request.unwanted).map(dislike => {
      Clash { dislike, excuse: request.excuse_for(hierarchy, dislike) }
    })

    open.push(OpenRequest { at, unwanted: request.unwanted, clashes })
  }

  open
}

// A term of the claims.
spec fn raises_a_question(unwanted: Tags, clashes: [Clash]) -> Bool {
  unwanted.doubts.size > 0 or any clash in clashes { clash.excuse is not none }
}
