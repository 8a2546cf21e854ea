// The routes for the lesson sequence.
import error
import json { Json }
import server/http { Request, Response, Staff }
import server/verbs { Verbs }
import /src/lessons { Lesson, LessonId, Position, Skill, Skills, Title }
import /src/patterns { Pattern }
import /src/state { database }
import /src/writing

pub fn add_routes(edit router: http.Router<Text>) {
  router.read("GET /lessons", list)
  router.write("PUT /lessons/:lesson", save)
  router.write("DELETE /lessons/:lesson", delete)

  // A rename moves a row for each student who has had the lesson.
  router.with(
    http.Options { cpu: 2s },
    group => group.write("POST /lessons/:lesson/rename", rename),
  )
}

data LessonView is Json { id: Text, title: Text, position: Int, teaches: List<Skill> }
data Sequence is Json { items: List<LessonView> }

fn view(id: Str, lesson: Lesson) -> LessonView {
  LessonView { id, title: lesson.title, position: lesson.position, teaches: lesson.teaches }
}

fn list(_: Staff<Text>, request: Request) -> Sequence {
  database.read(request, state => Sequence {
    items: state.course.sequence().map(((id, lesson)) => view(id, lesson)),
  })
}

data NewLesson is Json { title: Title, position: Position, teaches: Skills }

// Adds or replaces a lesson. What it teaches has to be in the course, which catches a mistyped
// sound.
fn save(tutor: Staff<Text>, request: Request, lesson: LessonId, new: NewLesson) -> Response {
  database.write(request, tutor, (state, _) => {
    var teaches = List<Skill>()
    for at, written in new.teaches {
      skill = as_listed(written)
      if skill is some(listed) and state.course.has_skill(listed) {
        teaches.push_unique(listed)
      } else {
        fail error.with_field(error.bad_request("isn't in the course"), "teaches[{at}]")
      }
    }

    saved = Lesson { title: new.title, position: new.position, teaches }
    state.course.lessons.put(lesson, saved)
    http.json_of(200, view(lesson, saved))
  })
}

// Returns the skill with its letters written as the course has them.
fn as_listed(skill: Skill) -> Skill? {
  match skill {
    :pattern(pattern) =>
      :pattern(Pattern { ..pattern, letters: try patterns.letters_of(pattern.letters) })
    :suffix_rule(rule) => :suffix_rule(rule)
    :whole_word(word) => :whole_word(try writing.spelling_of(word))
  }
}

fn delete(tutor: Staff<Text>, request: Request, lesson: LessonId) -> Response {
  database.write(request, tutor, (state, _) => {
    if not state.course.lessons.has(lesson) { fail error.not_found() }
    state.course.lessons.remove(lesson)
    http.empty(204)
  })
}

data NewId is Json { id: LessonId }

fn rename(tutor: Staff<Text>, request: Request, lesson: LessonId, new: NewId) -> Response {
  database.write(request, tutor, (state, _) => {
    state.rename_lesson(lesson, new.id)
    renamed = state.course.lessons.get(new.id) else panic("the lesson has its new id")
    http.json_of(200, view(new.id, renamed))
  })
}
