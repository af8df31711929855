// On a duplicate's screen, a coordinator chooses the subject to merge it into.
import calls { Seen }
import icons { Icon }
import router
import text_search
import extra/text_order
import widgets/combobox
import widgets/dialog
import widgets/toasts
import ../../share/direction { isolated }
import ../../src/merging { Merge }
import ../../src/subjects { Subject }
import ./layout { DialogButton }

pub view MergeButton(duplicate: Subject) {
  var is_open = false

  <DialogButton heading="Merge into another subject" is_open={edit @is_open}>
    view label() { <Icon name={icons.merge}/>"Merge into…" }
    <MergeForm duplicate={duplicate} on.close={@is_open = false}/>
  </DialogButton>
}

view MergeForm(duplicate: Subject, on.close) {
  var typed = ""
  live all = Server.subjects.list()
  live others = @all.map(
    listed => listed.filter(it => it.language_id == duplicate.language_id and it.id != duplicate.id)
  )

  fn merge_into(kept_id: Text) {
    kept = @others?.first_where(it => it.id == kept_id)
      else fail calls.invalid("That subject is no longer in the archive.")

    shown = Merge {
      duplicate_id: duplicate.id,
      duplicate_title: duplicate.title,
      kept_id,
      kept_title: kept.title,
    }

    if not await is_sure(shown) { return }

    // allow(unchecked-edit): These are the names in the warning, whatever has been drawn since.
    await Server.merging.merge(Seen.of(shown))
    toasts.show(
      "“{isolated(shown.duplicate_title)}” is now part of “{isolated(shown.kept_title)}”.",
      kind: :success,
    )
    router.replace("/subjects/{kept_id}")
  }

  // allow(unchecked-edit): Its one field starts empty.
  <form class="picker" on.submit={await merge_into(form)}>
    <p>
      "If “{isolated(duplicate.title)}” is the same as another subject in {duplicate.language}, choose the one to keep."
    </p>
    <label>
      "Subject to keep"
      <combobox.SearchableSelect
        name="kept_id"
        placeholder="Find a subject"
        options={@others.map(listed => options(listed, @typed))}
        no_options="No other subject matches."
        on.search={@typed = value}
        dir="auto"
        required
        autofocus
      />
    </label>
    <footer>
      <button type="button" on.click={on.close()}>"Cancel"</button>
      <button class="primary">"Continue"</button>
    </footer>
  </form>
}

fn options(listed: [Subject], typed: Str) -> List<combobox.Option> {
  listed
    .filter(it => text_search.contains(it.title, typed))
    .sorted_by(it => text_order.sort_key(it.title))
    .map(it => combobox.Option { value: it.id, label: it.title })
}

fn is_sure(merge: Merge) -> Bool {
  (duplicate, kept) = (isolated(merge.duplicate_title), isolated(merge.kept_title))
  await dialog.confirm(
    "Merge “{duplicate}” into “{kept}”?",
    detail: "“{duplicate}” will be gone. Its teachers, learners and pairings move to “{kept}”, which keeps its own name and description. Nobody is emailed. This can't be undone.",
    accept: "Merge for good",
    decline: "Not now",
    is_destructive: true,
  )
}
