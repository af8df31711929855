// A pair's lessons, on their pairing's screen.
import calls
import icons { Icon }
import locale
import time { Date }
import widgets/dialog
import ../../src/lessons { Lesson }
import ./layout { Empty, Field }
import ./pairing_parts { time_in_words }

pub view LessonsSection(pairing_id: Text) {
  live diary = Server.lessons.of_pairing(pairing_id)

  if @diary is some(diary) {
    <section class="stack lessons">
      <hgroup>
        <h2>"Lessons"</h2>
        <p>"The speaker, the learner and coordinators can see these."</p>
      </hgroup>
      <div class="columns">
        if diary.may_change {
          <LessonForm pairing_id={pairing_id} today={diary.today}/>
        }
        <div class="wide">
          if diary.lessons.is_empty() {
            <Empty title="No lessons recorded">
              "Either of the two can record one while the pairing is under way."
            </Empty>
          } else {
            <p class="total">"{time_in_words(diary.lessons.sum(it => Int(it.minutes)))} in all"</p>
          }
          <ul class="list" aria-label="Lessons">
            for lesson in diary.lessons {
              <LessonRow lesson={lesson} may_remove={diary.may_change}/>
            }
          </ul>
        </div>
      </div>
    </section>
  }
}

view LessonForm(pairing_id: Text, today: Date) {
  // allow(unchecked-edit): it only suggests today, and never replaces a lesson
  <form
    class="card"
    on.submit={
      await Server.lessons.record(pairing_id, form)
      form.reset()
    }
  >
    <Field label="Day" name="day" type="date" value="{today}" required/>
    <Field label="Minutes" name="minutes" inputmode="numeric" required autocomplete="off"/>
    <button>"Record the lesson"</button>
  </form>
}

view LessonRow(lesson: Lesson, may_remove: Bool) {
  live decision = calls.deciding_on(lesson)
  live day = locale.date(lesson.day)

  <li tabindex="-1">
    <div>{@day}</div>
    <span class="muted">{time_in_words(lesson.minutes)}</span>
    if may_remove {
      <button
        class="ghost icon"
        aria-label="Remove the lesson of {@day}"
        on.click={
          if await dialog.confirm(
            "Remove the lesson of {@day}?",
            accept: "Remove",
            is_destructive: true,
          ) {
            await Server.lessons.remove(@decision.seen)
          }
        }
      >
        <Icon name={icons.trash_2}/>
      </button>
    }
  </li>
}
