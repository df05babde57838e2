// The terms and lemmas that a batch's claims use. None of this runs.
part of batch

spec fn mask_of(stages: Stages, stage: Int) -> u64 {
  require 0 <= stage < stage_count

  stages.load_le64(8 * stage)
}

// The terms of those of the first `count` stages that aren't idle.
spec fn terms(stages: Stages, count: Int) -> [u8] {
  require 0 <= count <= stage_count

  if count == 0 { return [] }
  mask = mask_of(stages, count - 1)
  if mask == 0 {
    terms(stages, count - 1)
  } else {
    terms(stages, count - 1) + term(distances[count - 1], mask)
  }
}

spec fn line_of(stages: Stages) -> [u8] { ended(terms(stages, stage_count)) }

proof fn terms_are_swaps(permutation: Permutation, stages: Stages, count: Int) {
  require looping.is_routed(permutation, stages), 0 <= count <= stage_count
  decreases count
  claim terms(stages, count) == benes.busy(benes.all_stages(permutation)[..count])
    .flat_map(step => term(step.distance, step.mask))

  if count > 0 { terms_are_swaps(permutation, stages, count - 1) }
}

proof fn line_is_swaps(permutation: Permutation, stages: Stages) {
  require looping.is_routed(permutation, stages)
  claim line_of(stages) == as_line(benes.busy(benes.all_stages(permutation)))

  terms_are_swaps(permutation, stages, stage_count)
}

// Where a stage's term starts in a full line. Four of the distances have two digits.
spec fn term_start(stage: Int) -> Int { 21 * stage + min(stage, 2) + max(stage - 9, 0) }

// The form has the stage's term at place k, as the jth byte of it, for the row's nth word.
spec fn has_term_byte(form: hex.Form, k: Int, stage: Int, j: Int, n: Int) -> Bool {
  require 0 <= k < 64, 0 <= stage < stage_count, j >= 0

  lead = label(distances[stage]) + "0x".bytes
  if j < lead.size {
    form.has_letter(k, lead[j])
  } else if j < lead.size + 16 {
    form.has_blank(k, n, j - lead.size)
  } else {
    form.has_letter(k, ' ')
  }
}

proof fn term_byte_is_right(form: hex.Form, words: Row, k: Int, stage: Int, j: Int, n: Int) {
  require 0 <= k < 64,
    0 <= stage < stage_count,
    0 <= j < term_start(stage + 1) - term_start(stage),
    0 <= n < 8
  require has_term_byte(form, k, stage, j, n)
  claim form.fill(words)[k] == term(distances[stage], words.load_le64(8 * n))[j]

  lead = label(distances[stage]) + "0x".bytes
  if lead.size <= j < lead.size + 16 { hex.blank_gets_digit(form, words, k, n, j - lead.size) }
}

proof fn swap_form_is_right(stage: Int, mask: u64) {
  require 0 <= stage < stage_count

  spec size = term_start(stage + 1) - term_start(stage)
  claim swap_patterns[stage].size == size and term(distances[stage], mask).size == size
  claim every j in 0..size {
    swap_forms[stage].fill(rows.of_word(mask))[j] == term(distances[stage], mask)[j]
  } by {
    prove has_term_byte(swap_forms[stage], j, stage, j, 0)
    term_byte_is_right(swap_forms[stage], rows.of_word(mask), j, stage, j, 0)
  }
}

spec fn full_line_byte(front: Row, back: Row, at: Int) -> u8 {
  require 0 <= at < 64 * full_line_rows

  full_line_forms[at / 64].fill(if at < 64 * rows_from_front { front } else { back })[at % 64]
}

proof fn full_line_is_right(stages: Stages, front: Row, back: Row, line: [u8], count: Int) {
  require 0 <= count <= stage_count, line.size == 64 * full_line_rows
  require every k in 0..masks_per_row {
    front.load_le64(8 * k) == mask_of(stages, k)
      and back.load_le64(8 * k) == mask_of(stages, k + first_back_stage)
  }

  require every stage in 0..stage_count { mask_of(stages, stage) != 0 }
  require every at in 0..64 * full_line_rows { line[at] == full_line_byte(front, back, at) }
  decreases count
  claim terms(stages, count).size == term_start(count)
  claim every at in 0..min(term_start(count), full_line.size - 1) {
    line[at] == terms(stages, count)[at]
  }

  claim line[full_line.size - 1] == '\n'

  if count > 0 {
    stage = count - 1
    full_line_is_right(stages, front, back, line, stage)
    prove every at in term_start(stage)..min(term_start(count), full_line.size - 1) {
      line[at] == term(distances[stage], mask_of(stages, stage))[at - term_start(stage)]
    } by {
      n = if at < 64 * rows_from_front { stage } else { stage - first_back_stage }
      full_form_has_term(stage, at)
      term_byte_is_right(
        full_line_forms[at / 64],
        if at < 64 * rows_from_front { front } else { back },
        at % 64,
        stage,
        at - term_start(stage),
        n,
      )
    }
  }
}

proof fn full_form_has_term(stage: Int, at: Int) {
  require 0 <= stage < stage_count,
    term_start(stage) <= at < min(term_start(stage + 1), full_line.size - 1)
  claim has_term_byte(
    full_line_forms[at / 64],
    at % 64,
    stage,
    at - term_start(stage),
    if at < 64 * rows_from_front { stage } else { stage - first_back_stage },
  )
}

proof fn lines_are_answers(routed: [Stages], wirings: [Permutation?]) {
  require routed.size == wirings.size
  require every i, stages in routed {
    wirings[i] is some(observed) and looping.is_routed(observed.inverse(), stages)
  }

  decreases routed.size
  claim routed.flat_map(stages => line_of(stages)) == answers(wirings)

  if wirings.last() is some(some(observed)) {
    earlier = routed.size - 1
    lines_are_answers(routed[..earlier], wirings[..earlier])
    line_is_swaps(observed.inverse(), routed[earlier])
  }
}

proof fn listings_join(lines: [[u8]], from: Int, to: Int) {
  require 0 <= from <= to <= lines.size
  claim listing(lines[..to]) == listing(lines[..from]) + listing(lines[from..to])
  claim lines[from..][..to - from] == lines[from..to]
}

// The first bad line gives the listing's first none.
proof fn first_none_is_first_bad(lines: [[u8]]) {
  spec good = listing(lines[..good_count(lines)])
  claim every each_one in good { each_one is not none }
  claim good.size <= listing(lines).size and listing(lines)[..good.size] == good
  claim if good_count(lines) < lines.size {
    good.size < listing(lines).size and listing(lines)[good.size] is none
  }

  count = good_count(lines)
  if count < lines.size { prove lines[count..] == [lines[count]] + lines[count + 1..] }
}

// `count` of the group's wirings come before the first bad line.
proof fn group_is_good(
  lines: [[u8]],
  from: Int,
  read: LinesRead,
  wirings: [Permutation?],
  count: Int,
) {
  spec good = good_count(lines)

  require 0 <= from <= good,
    0 <= read.lines <= lines.size - from,
    wirings == listing(lines[from..][..read.lines])
  require not read.has_stopped
    or (from + read.lines < lines.size and is_bad(lines[from + read.lines]))
  require 0 <= count <= wirings.size, every i in 0..count { wirings[i] is not none }
  require count == wirings.size or wirings[count] is none

  spec has_bad = read.has_stopped or count < wirings.size
  claim good_count(lines[from..]) == good - from
  claim if has_bad { good < lines.size } else { from + read.lines <= good }
  claim listing(lines[..if has_bad { good } else { from + read.lines }])
    == listing(lines[..from]) + wirings[..count]

  group = lines[from..from + read.lines]
  first_none_is_first_bad(group)
}
