// One subject. Only coordinators are shown who its people are.
import ../../src/account
import ../../src/subjects
import ./keepers { KeeperLists }
import ./layout { Heading }
import ./merge_form { MergeButton }
import ./rarity_parts { LevelBadge, Voices }
import ./shell { Shell }
import ./subject_forms { EditSubjectButton }

view SubjectScreen(id: Text) at "/subjects/{id}" in Shell {
  live subject = await Server.subjects.one(id)
  live is_coordinator = await Server.account.is_coordinator()

  <Heading title={@subject.title} about={@subject.language}>
    if @is_coordinator {
      <MergeButton duplicate={@subject}/>
      <EditSubjectButton subject={@subject}/>
    }
  </Heading>
  <div class="card row tally">
    <Voices subject={@subject}/>
    <span class="muted end">
      if @subject.hopefuls > 0 { "{@subject.hopefuls} more hoping to learn" }
    </span>
    <LevelBadge subject={@subject}/>
  </div>
  if not @subject.description.is_blank() { <p class="prose" dir="auto">{@subject.description}</p> }
  <p class="row">
    <a class="button" href="/learn?search={@subject.title}">"I'd like to learn this"</a>
    <a class="button" href="/teach">"I can teach this"</a>
  </p>
  if @is_coordinator { <KeeperLists subject_id={id}/> }
}
