import ./pizza { Kind }

// Reads "…; try fewer cuts or toppings" as "fewer cuts" and "fewer toppings".
fn changes_in(message: Str) -> List<Text> {
  (_, some(advice)) = message.cut_text("; try ") else return []
  var changes = List<Text>(), direction = ""
  for word in advice.words() {
    match word {
      "fewer" | "more" => direction = word
      "or" => {}
      else => changes.push("{direction} {word.trim_suffix(",")}")
    }
  }

  expect not changes.is_empty()
  changes
}

// These are the limits that README.md gives.
fn is_allowed(change: Str, order: Order, hints: HintCount?) -> Bool {
  match change {
    "fewer cuts" => order.cuts > 2 and not (order.cuts == 3 and hints == 2)
    "fewer marks" => order.marks > 6
    "more marks" => order.marks < 24
    "fewer toppings" => order.share.size > 1
    "more toppings" => order.share.size < 5
    else => panic("an unknown change")
  }
}

fn helpful_changes(reason: NoPuzzle) -> List<Text> {
  match reason {
    :pieces_too_thin => ["fewer cuts", "fewer toppings", "more marks"]
    :too_many_answers => ["fewer marks", "more toppings"]
    :only_giveaways => ["fewer toppings"]
  }
}

test "every message suggests just the helpful changes that the limits allow" {
  (reason, hints) = (each(NoPuzzle.all), each(none, some(1), some(2)))
  for cuts in 2..=4 {
    for marks in 6..=24 {
      for toppings in 1..=5 {
        order = Order { seed: 1, cuts, marks, share: List.filled(toppings, Kind.olive) }
        expect changes_in(reason.message(order, hints).unquoted())
          == helpful_changes(reason).filter(change => is_allowed(change, order, hints))
      }
    }
  }
}

fn advice(reason: NoPuzzle, cuts: CutCount, marks: MarkCount, toppings: Size) -> Text? {
  order = Order { seed: 1, cuts, marks, share: List.filled(toppings, Kind.olive) }
  reason.message(order, hints: none).unquoted().cut_text("; ").1
}

test advice {
  :pieces_too_thin, 4, 23, 5 => "try fewer cuts or toppings, or more marks"
  :pieces_too_thin, 4, 24, 5 => "try fewer cuts or toppings"
  :pieces_too_thin, 2, 6, 5  => "try fewer toppings or more marks"
  :pieces_too_thin, 2, 24, 1 => none
  :too_many_answers, 2, 6, 1 => "try more toppings"
}
