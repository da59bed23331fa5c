import ./asking { names_in }
import ./bypass { names, routes }
import ./records
import ./words { Mistake }

test "the newest coin beneath the wall is in the other trench" {
  expect routes("at 104 | below | finds | where kind = coin | newest") == ["104 105 201 202 SF5"]
}

test "a year BC is older than any year AD" { expect names("all finds | oldest") == "SF6" }

test "each wall can have its own newest coin" {
  expect names("all layers | where kind = wall | each(below | finds | newest)") == "SF5 SF6"
}

test "there's no winner without a number" {
  expect names("at SF3 | newest") == ""
  expect names("at 107 | finds | oldest") == ""
  expect names("all finds | highest ruler") fails Mistake { offset: 20, .. }
}

test "ties are all kept, and a place competes with its best layer" {
  dig = records.read("""
    layer a x depth=1.5
    layer b x depth=0.2
    layer c x depth=1.50
    layer d x depth=0.25
    b equals c
    """)
  expect names_in(dig, "all layers | highest depth") == "a b"
  expect names_in(dig, "all layers | lowest depth") == "b"
}

test "a range is only left out if it's wholly beaten" {
  dig = records.read("""
    layer long x year=0..500
    layer early x year=100..199
    layer middle x year=199..300
    layer late x year=300..310
    layer undated x
    """)
  expect names_in(dig, "all layers | {each("newest", "highest year")}") == "long middle late"
  expect names_in(dig, "all layers | {each("oldest", "lowest year")}") == "long early middle"
}

test "a place's layers each compete with their own range" {
  dig = records.read("""
    layer a x year=100..400
    layer b x year=300..310
    layer c x year=200..250
    layer d x year=305..320
    layer e x year=311
    a equals b
    """)
  expect names_in(dig, "at a, c | newest") == "a"
  expect names_in(dig, "all layers | newest") == "a d e"
  expect names_in(dig, "all layers | oldest") == "a c"
}

type Year = Int where -20 <= it <= 20

// Each find has three years: the middle one is the truth, and the others are what was recorded.
test "whatever the true years are, the newest and the oldest are kept" (finds: [[Year; 3]; 5]) {
  years = finds.map(drawn => drawn.sorted())
  var text = "layer a x\n"
  for n, year in years { text.add("find f{n} pot in a year={year[0]}..{year[2]}\n") }

  dig = records.read(text)
  for n, year in years {
    if years.all(other => other[1] <= year[1]) {
      expect names_in(dig, "all finds | newest").contains("f{n}")
    }

    if years.all(other => other[1] >= year[1]) {
      expect names_in(dig, "all finds | oldest").contains("f{n}")
    }
  }
}
