// Scenes about which of an owner's cranes have the same name.
import tasks
import server/scenarios
import ./helpers { enroll, is_refused, register, table_json, with_server }

test "a name that was pasted with unseen characters is still the same name" with scenarios {
  with_server(() => {
    olga = enroll("olga", ["owner"])
    expect register(olga, "Tower 1").status() == 201

    pasted = each("Tower\u{a0}1", "\u{feff}Tower 1", "Tower 1\u{200b}", "Tower  1")
    expect is_refused(register(olga, pasted, table_json(3_000)), 409, "name_taken")
  })
}

test "an owner who enters one crane twice at once gets one" with scenarios {
  with_server(() => {
    (olga, names) = (enroll("olga", ["owner"]), ["Tower 1", "Tower\u{a0}1"])
    statuses = simulate(only: [], () => tasks.map_index(2, i => register(olga, names[i]).status()))
    expect statuses.sorted() == [201, 409] and olga.get("/cranes").int_at("cranes.size") == 1
  })
}

test "a name that shows nothing is blank" with scenarios {
  with_server(() => {
    expect register(enroll("olga", ["owner"]), each("\u{200b}", "\u{0}")).status() == 400
  })
}

test "a Turkish name in capitals is the same name, and a blank braille cell is a space"
    with scenarios {
  with_server(() => {
    olga = enroll("olga", ["owner"])
    for name in ["Kırmızı vinç", "Tower 1"] { expect register(olga, name).status() == 201 }
    for name in ["KIRMIZI VİNÇ", "Kirmizi vinç", "Tower\u{2800}1"] {
      expect is_refused(register(olga, name, table_json(1_000)), 409, "name_taken")
    }

    expect register(olga, "\u{2800}").status() == 400
  })
}

// Each table has what a reader sees, and a way in which it may have been typed or pasted.
table Word    | seen: Str | typed: Str {
  tower       | "tower"   | "Tower"
  capitals    | "tower"   | "TOWER"
  hyphenated  | "tower"   | "Tow\u{ad}er"
  plain       | "kran"    | "Kran"
  accented    | "krán"    | "Kr\u{e1}n"
  decomposed  | "krán"    | "Kra\u{301}n"
  interrupted | "krán"    | "Kra\u{200b}\u{301}n"
  latin_i     | "vinç"    | "Vinç"
  capital_i   | "vinç"    | "VINÇ"
  dotted_i    | "vinç"    | "VİNÇ"
  dotless_i   | "vinç"    | "Vınç"
  picture     | "🏗"       | "🏗"
  in_color    | "🏗"       | "🏗\u{fe0f}"
}

table Gap    | seen: Str | typed: Str {
  nothing    | ""        | ""
  zero_width | ""        | "\u{200b}"
  byte_order | ""        | "\u{feff}"
  direction  | ""        | "\u{200e}\u{2060}"
  control    | ""        | "\u{0}\u{7f}"
  space      | " "       | " "
  two_spaces | " "       | " \u{200b} "
  no_break   | " "       | "\u{a0}"
  wide       | " "       | "\u{3000}"
  braille    | " "       | "\u{2800}"
  line_end   | " "       | "\r\n"
  tab        | " "       | "\t"
}

// A name such as "Tower 1", or a blank one if it has no word.
data Spelling { before: Gap, word: Word?, between: Gap, after: Gap }

fn Spelling.typed(self) -> Text {
  word = @word else return "{@before.typed}{@between.typed}{@after.typed}"
  "{@before.typed}{word.typed}{@between.typed}1{@after.typed}"
}

fn Spelling.seen(self) -> Text? { "{(try @word).seen}{@between.seen}1" }

test "a crane is accepted just when a reader can tell its name from its owner's others" (
  spellings: List<Spelling>,
) with scenarios {
  with_server(() => {
    olga = enroll("olga", ["owner"])
    var taken = Set<Text>()
    for spelling in spellings {
      reply = register(olga, spelling.typed())
      match spelling.seen() {
        none => expect reply.status() == 400
        some(name) if taken.has(name) => expect is_refused(reply, 409, "name_taken")
        some(name) => {
          expect reply.status() == 201 and reply.text_at("name") == spelling.typed()
          taken.add(name)
        }
      }
    }
  })
}
