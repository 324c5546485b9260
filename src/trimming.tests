import ./layouts/layouts
import ./samples { trimmed }

const remark = "ANA: It is not safe to drink."

// Shows the quotation with a bar for the cursor.
fn drawn(quoted: Quotation, spot: Spot) -> Text {
  var pieces = List<Text>(), is_placed = false
  for (part, printed) in quoted.printed_parts() {
    var text = copy printed
    if part.from == spot.gap and not is_placed {
      text.insert(if part.kind is :addition { spot.offset + 1 } else { 0 }, "|")
      is_placed = true
    }

    pieces.push(text)
  }

  pieces.join(" ") + if is_placed { "" } else { "|" }
}

// < and > are arrows, ~ is Backspace, _ is Delete, ^ restores a cut and * restores everything.
fn after(keys: Str, contents: Str = remark) -> Text {
  var quoted = trimmed(contents), spot = first_spot(quoted)
  for key in keys.chars {
    spot = match key {
      '<' => left_of(quoted, spot) else spot
      '>' => right_of(quoted, spot) else spot
      '~' => erase_back(edit quoted, spot)
      '_' => erase_forward(edit quoted, spot)
      '^' => restore_cut(edit quoted, spot)
      '*' => restore_original(edit quoted, spot)
      else => insert(edit quoted, spot, "{key}")
    }
  }

  drawn(quoted, spot)
}

test "Backspace and Delete cut whole words, and carry on past the ellipsis" {
  expect after(">>>~") == "It is … |safe to drink."
  expect after(">>>~~") == "It … |safe to drink."
  expect after(">__") == "It |… safe to drink."
  expect after(">>_<_") == "It |… safe to drink."
}

test "the cursor stays inside a trimmed quotation" {
  expect after("__<<~") == "|not safe to drink."
  expect after(">>>>>>~~>>_") == "It is not safe|"
}

test "an ellipsis is one step wide" {
  expect after(">__>") == "It … |safe to drink."
  expect after(">>>~~<") == "It |… safe to drink."
}

test "typing goes in brackets, where it's edited by the character" {
  expect after("_The watr<e") == "[The wate|r] is not safe to drink."
  expect after(">e\u{301}x<<_") == "It [|x] is not safe to drink."
}

test "erasing an addition removes its brackets" {
  expect after(">a b~~~") == "It |is not safe to drink."
  expect after(">   ") == "It |is not safe to drink."
}

test "a retyped word is restored at the space after it" {
  expect after(">___is") == "It [is|] … to drink."
  expect after(">___is ") == "It is |… to drink."
  expect after(">___is not safe ") == "It is not safe |to drink."
  expect after(">>>>~~~is not safe ") == "It is not safe |to drink."
  expect after(">>_nothing like") == "It is [nothing like|] … safe to drink."
}

test "the writer's phrase isn't split by a word that happens to end the cut" {
  expect after(">___a safe thing") == "It [a safe thing|] … to drink."
}

test "a cut is restored from either side, and at a trimmed end" {
  expect after(">_>>_^") == "It … not |safe to drink."
  expect after(">>>~~^") == "It is not |safe to drink."
  expect after("__^") == "It is |not safe to drink."
}

test "restoring a cut drops the words that stood in for it, and no others" {
  expect after(">>_" + each("not^", "never^")) == "It is |not safe to drink."
  expect after("so>>_never>^") == "[so] It is not |safe to drink."
  expect after(">>>~never<<<<<<^") == "It is |not safe to drink."
  expect after(">very^") == "It |is not safe to drink."
}

test "brackets go if another edit makes their words the ones that were said" {
  expect after(">>not_") == "It is |not safe to drink."

  var quoted = trimmed(remark, [1, 2, 3])
  quoted.set_addition(4, "not")
  _ = include(edit quoted, Spot { gap: 1 }, samples.pulled(remark, 1, 2))
  expect quoted.text() == "“It is not … to drink.”"
}

test "restoring the original removes every mark" {
  expect after("_Water>>_>yet*") == "It is not safe |to drink."
}

test "a comma or a full stop closes the quotation with no brackets, and only there" {
  expect after(">>>>>>,") == "It is not safe to drink,|"
  expect after(">>>>>>~~.") == "It is not safe.|"
  expect after(">>>>>>," + each("~", ".", "*")) == "It is not safe to drink.|"
  expect after(">>>>>>.~") == "It is not safe to|"
  expect after(">,") == "It [,|] is not safe to drink."
  expect after(">.", "ANA: Safe?") == "Safe? [.|]"
  expect after(">.", "ANA: Safe!") == "Safe! [.|]" and after(">,", "ANA: 40°") == "40° [,|]"
}

test "a closing comma doesn't eat into a word that becomes the last one later" {
  expect after(">>,<_", "ANA: 40% more") == "40%,|"
  expect after(">>,<_", "ANA: 40° more") == "40°|" and after(">>,<_", "ANA: Why? So") == "Why?|"
}

test "a passage from another transcript isn't included, even if its speaker has the same name" {
  var quoted = trimmed(remark)
  other = Frozen.of(layouts.parse("later.txt", remark))
  expect include(edit quoted, Spot { gap: 0 }, Quotation.pull(other, 0, Span {
    from: 0,
    to: 1,
  })) fails :other_source
}

test "what can't be done is refused" {
  expect after(each("a]", "[")) fails :bracket
  expect after("______") fails :last_word
  expect after(">^") fails :no_cut
  expect after(">^", "ANA: Yes.\nQ: Why?\nANA: Because.") fails :no_cut
}

test "an abbreviation keeps its dot before a closing comma, and gets no second full stop" {
  sale = "ANA: We sold it to Acme Inc."
  expect after(">>>>>>,", sale) == "We sold it to Acme Inc.,|"
  expect after(">>>>>>" + each(".", ",."), sale) == "We sold it to Acme Inc.|"
}

test "a quotation can be closed after a percentage or an apostrophe" {
  expect after(">>>__,", "ANA: It rose 40% last year.") == "It rose 40%,|"
  expect after(">>>>_.", "ANA: It was the kids' idea.") == "It was the kids'.|"
}
