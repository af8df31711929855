// The subjects that a teacher offers.
import calls
import widgets/dialog
import ../../share/direction { isolated }
import ../../src/teaching { OwnSubject }
import ./layout { Empty }
import ./rarity_parts

pub view OfferList(subjects: List<OwnSubject>) {
  live withdrawn =
    subjects.filter(it => it.offer == :withdrawn).map(it => isolated(it.subject.title))

  if subjects.is_empty() {
    <Empty title="No subjects yet">
      "Add something that you could teach, such as place names."
    </Empty>
  }
  <ul class="list" aria-label="Your subjects">
    for own in subjects if own.offer is some(:open | :paused) key own.subject.id {
      <OfferRow own={own}/>
    }
  </ul>
  if subjects.any(it => it.offer is none) {
    <h3>"Could you teach one of these?"</h3>
    <ul class="list" aria-label="Other subjects">
      for own in subjects if own.offer is none key own.subject.id { <OfferRow own={own}/> }
    </ul>
  }
  if not @withdrawn.is_empty() {
    <p class="muted">"Withdrawn for good: {@withdrawn.join(", ")}"</p>
  }
}

view OfferRow(own: OwnSubject) {
  live subject = own.subject
  live is_open = own.offer == :open
  live verb = if @is_open { "Pause" } else { "Offer" }

  <li tabindex="-1">
    <div>
      <a class="title" dir="auto" href="/subjects/{@subject.id}">{@subject.title}</a>
      <small>"{@subject.language} · {rarity_parts.in_words(@subject)}"</small>
    </div>
    if @is_open {
      <span class="status success">"Taking learners"</span>
    } else if own.offer == :paused {
      <span class="status warning">"Paused"</span>
    }
    if own.offer is not none { <WithdrawButton own={own}/> }
    <button
      aria-label="{@verb} {@subject.title} in {@subject.language}"
      on.click={await Server.teaching.set_open(@subject.id, not @is_open)}
    >
      {@verb}
    </button>
  </li>
}

fn withdrawal_warning(open_pairings: Int) -> Text {
  ending = if open_pairings == 0 {
    ""
  } else {
    "This ends your {open_pairings.with_noun("pairing", "pairings")} in it. "
  }

  "{ending}It will never be suggested for you again, and you can't undo that. If you only want a rest, pause it instead."
}

view WithdrawButton(own: OwnSubject) {
  live subject = own.subject
  live decision = calls.deciding_on(own.commitment)

  <button
    class="ghost"
    aria-label="Withdraw {@subject.title} in {@subject.language}"
    on.click={
      is_sure = await dialog.confirm(
        "Withdraw “{isolated(@subject.title)}” for good?",
        detail: withdrawal_warning(own.commitment.open_pairings),
        accept: "Withdraw for good",
        is_destructive: true,
      )
      if is_sure { await Server.teaching.withdraw(@decision.seen) }
    }
  >
    "Withdraw"
  </button>
}
