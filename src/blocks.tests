import sim
import tasks
import test_tabs { css }
import server/scenarios { TestClient }
import ./account { joined }
import ./fixtures { Elmwood, Oak, bin, elmwood, oak_street, start_elmwood }
import ./litter
import ./main { play }
import ./neighborhoods { Settings }
import ./street_changes { ChangeDetails }

with scenarios

test "the leader lists, edits, retires and deletes blocks" with test_tabs {
  play(() => {
    lea = joined("lea")
    tab = lea.open_tab("/n/{start_elmwood(lea)}/manage")
    tab.type("New blocks, one on each line", " Oak St \n\nAsh St\nElm St")
    tab.click("Add blocks")
    expect tab.texts(css("li > div")) == ["Oak St", "Ash St", "Elm St"]

    for step in ["Options for Oak St", "Edit"] { tab.click(step) }
    tab.type("Block name", "ASH ST")
    tab.click("Save")
    expect tab.is_visible("“ASH ST” would be in the list twice.")
    tab.type("Block name", "OAK ST")
    tab.click("Save")

    for step in ["Options for Ash St", "Delete", "Delete", "Options for Elm St", "Retire"] {
      tab.click(step)
    }

    expect tab.texts(css("li > div")) == ["OAK ST", "Elm St"] and tab.is_visible("Retired")
    for step in ["Options for Elm St", "Bring back"] { tab.click(step) }
    expect not tab.is_visible("Retired")
  })
}

test "a list that repeats a name adds nothing" {
  play(() => {
    Elmwood { id, lea, .. } = elmwood()
    for names in ["Oak St\nmill lane", "Oak St\nOak St"] {
      expect lea.send(Server.blocks.add(id, names)) fails e and e.message.contains("twice")
    }

    expect lea.send(Server.blocks.list(id)).size == 2
  })
}

test "an extra space doesn't make a second block of the same name" {
  play(() => {
    Elmwood { id, lea, .. } = elmwood()
    expect lea.send(Server.blocks.add(id, "Mill  Lane")) fails e and e.message.contains("twice")
  })
}

test "however a name is spaced, adding or renaming a block finds that it's taken" {
  play(() => {
    Elmwood { id, lea, market, .. } = elmwood()
    seen = Details { name: "Market St", note: "" }
    for gap in [" ", "  ", "\t", "\r", "\u{a0}", "\u{3000}", " \u{200b}", "\u{feff} \u{2060} "] {
      for name in ["{gap}Mill Lane", "Mill{gap}Lane", "Mill Lane{gap}"] {
        renaming = Server.blocks.update(id, market, Edit.of(seen, Details { ..seen, name }))
        expect lea.send(renaming) fails e and e.message.contains("twice")
        expect lea.send(Server.blocks.add(id, "{gap}\n{name}")) fails e
          and e.message.contains("twice")
      }
    }
  })
}

test "a name is saved with single spaces, and can then have 80 characters" with test_tabs {
  play(() => {
    Oak { id, lea, .. } = oak_street()
    (tab, longest) = (lea.open_tab("/n/{id}/manage"), "a".repeat(80))
    tab.type("New blocks, one on each line", "Ash St\n{longest}a")
    tab.click("Add blocks")
    expect tab.is_visible("Keep each name to 80 characters.") and names_in(lea, id) == ["Oak St"]
    tab.type("New blocks, one on each line", "   {longest}   ")
    tab.click("Add blocks")

    for step in ["Options for Oak St", "Edit"] { tab.click(step) }
    tab.type("Block name", "  Oak   Ave ")
    tab.click("Save")
    expect names_in(lea, id) == ["Oak Ave", longest]
  })
}

test "of the invisible characters, only a zero-width space at the edge of a word isn't saved" {
  play(() => {
    Oak { id, lea, .. } = oak_street()
    (typed, saved): (PlaceName, Text) = each(
      ("\u{feff}Elm\u{2060} \u{200b} St\u{200b}", "Elm St"),
      ("E\u{200b}lm St", "E\u{200b}lm St"),
      ("\u{200e}Elm\u{200d} St\u{ad}", "\u{200e}Elm\u{200d} St\u{ad}"),
    )
    if each(false, true) {
      rename(lea, id, lea.send(Server.blocks.list(id))[0], typed)
    } else {
      lea.send(Server.blocks.add(id, typed))
    }

    expect names_in(lea, id).last() == saved
  })
}

test "a name is still a name once it's evenly spaced" (name: PlaceName) {
  expect PlaceName.of(block_names.evenly_spaced(name)) is not none
}

test "blank lines aren't blocks" {
  play(() => {
    Elmwood { id, lea, .. } = elmwood()
    names = List.filled_by(201, n => "Block {n}")
    expect BlockNames.of(names.join("\n")) is none
    lea.send(Server.blocks.add(id, "Ash St\n\u{200b}\nOak St"))
    expect BlockNames.of(names[1..].join("\n\n")) is not none
  })
}

test "a volunteer can't change the blocks" with test_tabs {
  play(() => {
    Elmwood { id, ann, market, .. } = elmwood()
    seen = copy ann.send(Server.blocks.list(id))[0]
    change = Edit.of(seen.details, Details { name: "Mine", note: "" })
    expect ann.send(Server.blocks.add(id, "Oak St")) fails e and e.kind is :forbidden
    expect ann.send(Server.blocks.update(id, market, change)) fails e and e.kind is :forbidden
    expect ann.send(Server.blocks.set_retired(id, market, true)) fails e and e.kind is :forbidden
    expect ann.send(Server.blocks.delete(id, Seen.of(seen))) fails e and e.kind is :forbidden

    tab = ann.open_tab("/n/{id}/manage")
    expect not tab.is_visible("Manage") and not tab.is_visible("Add blocks")
  })
}

test "renaming a retired block leaves it retired" {
  play(() => {
    Elmwood { id, lea, market, .. } = elmwood()
    lea.send(Server.blocks.set_retired(id, market, true))
    (seen, renamed) =
      (Details { name: "Market St", note: "" }, Details { name: "Old Market", note: "Closed" })
    _ = lea.send(Server.blocks.update(id, market, Edit.of(seen, renamed)))
    expect lea.send(Server.blocks.list(id))[0]
      == ListedBlock { id: market, details: renamed, is_retired: true }
  })
}

// ## Names that only seem to differ

fn rename(leader: TestClient, id: Str, block: ListedBlock, name: PlaceName) {
  change = Edit.of(block.details, Details { ..block.details, name })
  _ = leader.send(Server.blocks.update(id, block.id, change))
}

fn names_in(person: TestClient, id: Str) -> List<Text> {
  person.send(Server.blocks.list(id)).map(it => Text(it.details.name))
}

test "a Turkish I or an invisible mark doesn't make a second block of the same name" {
  play(() => {
    Elmwood { id, lea, .. } = elmwood()
    (first, second): (PlaceName, PlaceName) = each(
      ("Işık Sokak", "IŞIK SOKAK"),
      ("İnönü Cd", "inönü cd"),
      ("Elm St", "Elm St\u{200e}"),
      ("Maple St", "Ma\u{ad}ple St"),
      ("Maple St", "Ma\u{feff}ple St"),
    )
    expect lea.send(Server.blocks.add(id, "{first}\n{second}")) fails e
      and e.message.contains("twice")

    lea.send(Server.blocks.add(id, first))
    expect lea.send(Server.blocks.add(id, second)) fails e and e.message.contains("twice")
    listed = lea.send(Server.blocks.list(id))
    expect rename(lea, id, listed[0], second) fails e and e.message.contains("twice")
    expect names_in(lea, id) == ["Market St", "Mill Lane", first]

    rename(lea, id, listed[2], second)
    expect names_in(lea, id) == ["Market St", "Mill Lane", second]
  })
}

test "an invisible mark alone is a blank name" with test_tabs {
  play(() => {
    Elmwood { id, lea, .. } = elmwood()
    tab = lea.open_tab("/n/{id}/manage")
    tab.type("New blocks, one on each line", "\u{200e}")
    tab.click("Add blocks")
    expect tab.is_visible("Enter from 1 to 200 blocks at a time.")
    tab.type("New blocks, one on each line", "Peña St\n\u{200e} \u{ad}\nPena St")
    tab.click("Add blocks")

    for step in ["Options for Market St", "Edit"] { tab.click(step) }
    tab.type("Block name", "\u{200e}")
    tab.click("Save")
    expect tab.is_visible("Enter a name of up to 80 characters.")
    expect names_in(lea, id) == ["Market St", "Mill Lane", "Peña St", "Pena St"]
  })
}

test "a neighborhood's name and a street change's label can be an invisible mark alone" {
  play(() => {
    Oak { id, oak, lea, .. } = oak_street()
    _ = lea.send(Server.street_changes.add(id, oak, ChangeDetails { ..bin(1), label: "\u{200e}" }))
    expect lea.send(Server.litter.record(id, oak)).changes[0].details.label == "\u{200e}"

    settings = Settings { name: "\u{200e}", zone: "UTC" }
    other_id = lea.send(Server.neighborhoods.start(settings))
    expect lea.send(Server.neighborhoods.one(other_id)).settings == settings
  })
}

// Each of these can be typed in several ways, and no two of them are the same.
type Letter = i | i_circumflex | n | n_tilde | n_dot | sharp_s | space | nothing

fn Letter.spellings(self) -> List<Text> {
  match self {
    :i => ["i", "I", "ı", "İ", "I\u{307}", "i\u{307}", "I\u{200d}\u{307}"]
    :i_circumflex => ["î", "Î", "ı\u{302}", "İ\u{302}"]
    :n => ["n", "N"]
    :n_tilde => ["ñ", "Ñ", "n\u{303}", "N\u{34f}\u{303}"]
    :n_dot => ["ṅ", "N\u{307}"]
    :sharp_s => ["ß", "ẞ", "SS"]
    :space => [" ", "\t", "\u{a0}", "\u{3000}"]
    :nothing => ["\u{ad}", "\u{200b}", "\u{200e}", "\u{202e}", "\u{3164}", "\u{feff}", "\u{e0041}"]
  }
}

type Letters = List<Letter> where 1 <= it.size <= 6

// What a reader sees, which is "" for a blank name.
fn as_read(letters: [Letter]) -> Text {
  letters
    .filter(it => it is not :nothing)
    .map(it => if it is :space { " " } else { "({it.name})" })
    .join("")
    .words()
    .list()
    .join(" ")
}

// Returns whether it was saved. With no block to rename, it adds one.
fn try_name(leader: TestClient, id: Str, renamed: Int?, name: Text) -> Bool {
  listed = leader.send(Server.blocks.list(id))
  {
    if renamed is some(at) {
      rename(leader, id, listed[at], PlaceName.of(name) else return false)
      return true
    }

    leader.send(Server.blocks.add(id, BlockNames.of(name) else return false))
  } catch refusal {
    expect refusal.kind is :invalid
    return false
  }

  leader.send(Server.blocks.list(id)).size > listed.size
}

test "however it's typed, a name is saved just when it isn't blank and no other block has it" (
  names: List<Letters>,
) {
  play(() => {
    lea = joined("lea")
    id = start_elmwood(lea)
    var seen = List<Text>()
    for letters in names + names {
      typed = letters.map(it => sim.one_of(it.spellings())).join("")
      renamed = if seen.is_empty() or Sim.below(2) == 0 { none } else { some(Sim.below(seen.size)) }
      name = as_read(letters)
      is_free = name != "" and (not seen.has(name) or seen.find(name) == renamed)
      expect try_name(lea, id, renamed, typed) == is_free
      if not is_free { continue }
      if renamed is some(at) { seen[at] = name } else { seen.push(name) }
    }
  })
}

test "if a block is added just as another is renamed to its name, only one is saved" {
  play(() => {
    Elmwood { id, lea, market, .. } = elmwood()
    seen = Details { name: "Market St", note: "" }
    renaming = Server.blocks.update(id, market, Edit.of(seen, Details { ..seen, name: "IŞIK" }))
    simulate(only: [], () => {
      replies = tasks.map_index(2, i => {
        if i == 0 { lea.post_call(renaming) } else { lea.post_call(Server.blocks.add(id, "Işık")) }
      })

      expect replies.map(it => it.status()).sorted() == [200, 400]
    })
  })
}
