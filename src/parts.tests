import random
import ./language
import ./model
import ./tray { read_tray }

fn parts_in(menu_text: Str, tray_text: Str) -> List<List<DealId>> {
  menu = language.read_menu(menu_text)
  parts_of(menu, read_tray(menu, tray_text))
}

const bakery = """
  piece concha: 14
  piece dona: 13
  piece café: 30
  group bread: concha, dona
  token stamp
  deal 0
    take dona: 10% off
  deal 1
    take concha: 10% off
  """

test "a deal that's out of reach links nothing" {
  menu = bakery + "\ndeal 2\ntake café\ntake 3 bread\nprice 60"
  expect parts_in(menu, "2 concha, 2 dona") == [[1], [0]]
  expect parts_in(menu, "concha, dona, café") == [[1], [0]]
  expect parts_in(menu, "2 concha, dona, café") == [[0, 1, 2]]
  expect parts_in(menu, "").is_empty()
}

test "a kind that isn't on the tray neither links nor places a part" {
  menu = bakery + "\ngroup treat: concha, café\ndeal 2\ntake treat: free\ndeal 3\ntake bread: free"
  expect parts_in(menu, "dona, café") == [[0, 3], [2]]
}

test "a token links the deals that name it, whichever way" {
  first = each("earn", "spend")
  second = each("earn", "spend")
  menu = "{bakery}\n{first} stamp\ndeal 2\ntake café: free\n{second} stamp"
  expect parts_in(menu, "concha, dona, café") == [[1, 2], [0]]
}

test "the parts are the model's" (seed: u64) {
  var rng = random.new(seed)
  for _ in 0..5 {
    market = model.random_market(edit rng)
    parts = parts_in(market.menu_text(), market.tray_text())
    expect parts.map(part => part.map(id => Int(id))) == market.parts()
  }
}
