import ./potter { Complaint }

fn read_line(line: Str, allowed: [Kind] = Kind.all) -> Details {
  mugs = Map<Text, Named>.of_pairs([("otto", Named { place: 3, name: "Otto" })])
  read(words.split(line)[0], :paint, allowed, mugs)
}

test "details come in any order, among any fillers" {
  details = read_line(
    each("OTTO and it with 3 thin indigo fans, up 20%", "up 20 fan otto 3 it indigo thin")
  )
  expect details.targets == [:mug(3), :it]
  expect details.color == :indigo and details.thickness == :thin and details.motif == :fan
  expect details.number(:number, 1, 50) == 3 and details.number(:up, 0, 100) == 20
  expect details.number(:size, 1, 200) is none
}

test "a detail that's unknown, unwanted or repeated is refused" {
  expect read_line("Oto") fails Complaint { trouble: :unknown("Oto", some("Otto")), .. }
  expect read_line("fanz", [:mugs]) fails Complaint { trouble: :unknown("fanz", none), .. }
  expect read_line(each("spots", "tap", "\"Otto\""), [:mugs]) fails Complaint {
    trouble: :out_of_place(_, _),
    ..,
  }

  expect read_line("clear indigo") fails Complaint { trouble: :said_twice("a color"), .. }
  expect read_line("fans size") fails Complaint { trouble: :no_number(:size), .. }
}

test "a number has to be whole and in range" {
  details = read_line("size {each("0", "201", "-3", "1.5", "big", "99999999999999999999")}")
  expect details.number(:size, 1, 200) fails Complaint { trouble: :bad_number(_, 1, 200), .. }
}
