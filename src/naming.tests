// People know a subject by its name, so these check what a name can come to stand for.
import calls { Edit }
import random { Rng }
import server/scenarios
import ./community { Archive, open_archive }
import ./main { play }
import ./records { Title }
import ./subjects { Wording }
import ./languages
import ./teaching

with scenarios

const spaces: List<Text> = [" ", "  ", "\t", "\n", "\u{a0}", "\u{2009}", " \u{200b} "]
const unseen: List<Text> = ["", "", "\u{200b}", "\u{ad}", "\u{2060}", "\u{feff}", "\u{200e}"]

// Returns "òran mòr", as it might be typed or pasted.
fn draw_spelling(edit rng: Rng) -> Title {
  edge = spaces + unseen
  parts: List<List<Text>> = [
    edge,
    ["ò", "Ò", "o\u{300}"],
    ["ran", "RAN"],
    spaces,
    ["m", "M"],
    ["òr", "O\u{300}R"],
    edge,
  ]
  var typed = ""
  for choices in parts {
    typed.add(rng.choice(choices) else never)
    typed.add(rng.choice(unseen) else never)
  }

  Title.of(typed) else never
}

type Route = add_subject | rename_subject | add_language | rename_language

fn give_name(archive: Archive, route: Route, name: Title) {
  office = archive.coordinator
  match route {
    :add_subject => _ = archive.add_subject(name)
    :rename_subject => {
      was = Wording { title: "Unnamed", description: "" }
      change = Edit.of(was, Wording { ..was, title: name })
      _ = office.send(Server.subjects.update(archive.add_subject(was.title), change))
    }
    :add_language => _ = office.send(Server.languages.add(name))
    :rename_language => {
      id = office.send(Server.languages.add("Unnamed"))
      _ = office.send(Server.languages.rename(id, Edit.of("Unnamed", name)))
    }
  }
}

test "a name that reads the same as another is refused, and one that reads differently isn't" (
  seed: u32,
  route: Route,
) {
  play(() => {
    var rng = random.new(seed)
    archive = open_archive()
    names: [Title] = [draw_spelling(edit rng), "oran mor", "òranmòr", "òran-mòr"]
    for name in names { give_name(archive, route, name) }
    expect give_name(archive, route, draw_spelling(edit rng)) fails e
      and e.message.contains("is already")
  })
}

const titles: List<Title> = ["Boats", "Songs", "Tides", "Weaving"]

test "whatever is renamed, added, merged or removed, a name that a speaker withdrew stays withdrawn" (
  seed: u32,
) {
  set_time_limit(2m)
  play(() => {
    var rng = random.new(seed), withdrawn = Set<Text>()
    archive = open_archive()
    ann = archive.add_speaker("ann", [archive.add_subject("Boats"), archive.add_subject("Songs")])
    for _ in 0..40 {
      listed = ann.client.send(Server.teaching.own()).subjects
      own = rng.choice(listed) else break
      (id, title) = (copy own.subject.id, rng.choice(titles) else never)
      {
        match rng.below(9) {
          0 => _ = archive.add_subject(title)
          1 => archive.coordinator.send(Server.subjects.remove(id))
          2 => ann.client.send(Server.teaching.set_open(id, true))
          3 => {
            ann.withdraw(id)
            withdrawn.add(own.subject.title)
          }
          4 => archive.merge(id, rng.choice(listed)?.subject.id else never)
          else => archive.rename_subject(id, title)
        }
      } catch e {
        expect e.kind is :invalid | :forbidden | :not_found
      }

      for shown in ann.client.send(Server.teaching.own()).subjects {
        expect shown.offer == :withdrawn or not withdrawn.has(shown.subject.title)
      }
    }
  })
}
