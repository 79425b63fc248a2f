// Why two layouts are never written alike, and why a layout's text ends at the first colon.
part of notation

proof fn a_text_has_one_layout(a: Layout, b: Layout) {
  require a.things.size > 0 and every thing in a.things { can_stand(thing) }
  require b.things.size > 0 and every thing in b.things { can_stand(thing) }
  claim if write_layout(a) == write_layout(b) { a == b }

  (first, second) = (a.things.map(write_thing), b.things.map(write_thing))
  prove every thing in a.things { not write_thing(thing).has(',') } by { has_no_comma(thing) }
  prove every thing in b.things { not write_thing(thing).has(',') } by { has_no_comma(thing) }
  if write_layout(a) == write_layout(b) {
    joined_parts_match(
      signed_decimal(a.fence_allowance),
      first.join(","),
      ',',
      signed_decimal(b.fence_allowance),
      second.join(","),
    )
    distinct_ints_print_differently(a.fence_allowance, b.fence_allowance)
    a_list_splits_back(first)
    a_list_splits_back(second)
    prove first == second
    prove every i in 0..a.things.size { a.things[i] == b.things[i] } by {
      a_text_has_one_thing(a.things[i], b.things[i])
    }
  }
}

proof fn has_no_comma(thing: Thing) { claim not write_thing(thing).has(',') }

proof fn a_list_splits_back(texts: [Text]) {
  require texts.size > 0 and every text in texts { not text.has(',') }

  spec parts = texts.join(",").parts(',')
  claim parts.size == texts.size and every i in 0..texts.size { parts[i] == texts[i] }

  last = texts.size - 1
  if last > 0 { a_list_splits_back(texts[..last]) }
}

proof fn a_text_has_one_thing(a: Thing, b: Thing) {
  require can_stand(a) and can_stand(b)
  claim if write_thing(a) == write_thing(b) { a == b }

  a_thing_splits_back(a)
  a_thing_splits_back(b)
}

spec fn says(text: [u8], word: [u8], numbers: [Int]) -> Bool {
  parts = text.parts('-')
  parts.size == numbers.size + 1
    and parts[0] == word
    and every i in 0..numbers.size { parsed_int(parts[i + 1]) == numbers[i] }
}

proof fn a_thing_splits_back(thing: Thing) {
  require can_stand(thing)

  spec text = write_thing(thing)
  claim if thing is :bed(it) {
    says(text, it.variety.name, [it.center.x, it.center.y, it.radius])
  }

  claim if thing is :wall(it) { says(text, "wall", [it.from.x, it.from.y, it.to.x, it.to.y]) }
  claim if thing is :shed(it) { says(text, "shed", [it.left, it.top, it.right, it.bottom]) }

  match thing {
    :bed(it) => three_numbers(it.variety.name, it.center.x, it.center.y, it.radius)
    :wall(it) => four_numbers("wall", it.from.x, it.from.y, it.to.x, it.to.y)
    :shed(it) => four_numbers("shed", it.left, it.top, it.right, it.bottom)
  }
}

proof fn three_numbers(word: Str, a: Size, b: Size, c: Size) {
  require not word.has('-')
  claim says("{word}-{a}-{b}-{c}", word, [a, b, c])
}

proof fn four_numbers(word: Str, a: Size, b: Size, c: Size, d: Size) {
  require not word.has('-')
  claim says("{word}-{a}-{b}-{c}-{d}", word, [a, b, c, d])

  three_numbers(word, a, b, c)
}

pub proof fn a_layout_has_no_colon(layout: Layout) {
  claim not write_layout(layout).has(':')

  prove every thing in layout.things { not write_thing(thing).has(':') } by { has_no_colon(thing) }
}

proof fn has_no_colon(thing: Thing) { claim not write_thing(thing).has(':') }
