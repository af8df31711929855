// One subject.
import ../../src/account
import ../../src/subjects
import ./layout { Heading }
import ./rarity_parts { LevelBadge, Voices }
import ./shell { Shell }
import ./subject_forms { EditSubjectButton }

view SubjectScreen(id: Text) at "/subjects/{id}" in Shell {
  live subject = await Server.subjects.one(id)
  live is_coordinator = await Server.account.is_coordinator()

  <Heading title={@subject.title} about={@subject.language}>
    if @is_coordinator { <EditSubjectButton subject={@subject}/> }
  </Heading>
  <div class="card row tally">
    <Voices subject={@subject}/>
    <span class="muted end">"{@subject.hopefuls} more hoping to learn"</span>
    <LevelBadge subject={@subject}/>
  </div>
  if not @subject.description.is_blank() { <p class="prose">{@subject.description}</p> }
}
