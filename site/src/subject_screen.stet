// One subject.
import ../../src/account
import ../../src/subjects
import ./layout { Heading }
import ./shell { Shell }
import ./subject_forms { EditSubjectButton }

view SubjectScreen(id: Text) at "/subjects/{id}" in Shell {
  live subject = await Server.subjects.one(id)
  live is_coordinator = await Server.account.is_coordinator()

  <Heading title={@subject.title} about={@subject.language}>
    if @is_coordinator { <EditSubjectButton subject={@subject}/> }
  </Heading>
  if not @subject.description.is_blank() { <p class="prose">{@subject.description}</p> }
}
