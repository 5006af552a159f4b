expect parse(" SOFT ") == :move(:click(:soft))
expect parse(each("", "soft now", "flye", "shout")) fails :unknown
expect parse(each("call", "CALL Bold")) == :call(:bold) and parse("call  shy") == :call(:shy)
expect parse(each("call owl", "call bold shy", "call Bold-1")) fails :bad_call

test "a route can be written in several ways" {
  line = each("fly e3 n2", "fly eeenn", "fly E3N2", "fly east 3 north north", "fly e e 2\tn 2")
  expect parse(line) == :move(:fly([:east, :east, :east, :north, :north]))
}

test "a route has one to six steps" {
  expect parse("fly w") == :move(:fly([:west]))
  expect parse("fly s6") == :move(:fly(List.filled(6, Direction.south)))
  expect parse(
    each("fly s7", "fly s6 e", "fly nnnnnnn", "fly e99999999999999999999")
  ) fails :route_too_long
  expect parse(
    each("fly", "fly e0", "fly 3e", "fly e-1", "fly e 1 1", "fly up", "fly é", "fly eé")
  ) fails :bad_route
}

test "no route panics" (route: Text) {
  _ = parse("fly {route}") catch _ { return }
}

expect spell(:fly([:east, :east, :south, :west, :north])) == "fly eeswn"

test "a move that's spelled out can be typed" (move: Move) {
  expect parse(spell(move)) == :move(move)
}
