// The form for a speaker's places, and for a learner's limit on subjects.
import calls { Edit }
import editing { Draft }
import ../../src/records { Capacity }

// The children go under the question, and say how much is taken.
pub view LimitForm(
  id: Literal,
  question: Str,
  limit: Capacity,
  children: view(),
  on.save: Edit<Capacity>,
) {
  var draft = Draft.of(limit)

  <form class="card places" edits={edit @draft} key={1} on.submit={await on.save(form)}>
    <div>
      <label for={id}>{question}</label>
      <p class="muted">children()</p>
    </div>
    <div><input id={id} type="number" min="0" value={edit @draft} required/></div>
    <button>"Save"</button>
  </form>
}
