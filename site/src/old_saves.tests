// Logbooks just as earlier versions of the page saved them, for the other tests.

// This is what the page's first version saved.
pub const first_version = [
  `{"entries":{"mist-1":{"marks":{`,
  `"crosses":[{"bits":256},{"bits":0},{"bits":0},{"bits":0},{"bits":0},{"bits":0}],`,
  `"boats":[{"bits":0},{"bits":0},{"bits":0},{"bits":0},{"bits":0},{"bits":0}]},`,
  `"was_solved":false,"had_hint":true},"haze-1":{"marks":{`,
  `"crosses":[{"bits":0},{"bits":0},{"bits":0},{"bits":0},{"bits":0},{"bits":0}],`,
  `"boats":[{"bits":66064},{"bits":34304},{"bits":2097920},{"bits":134218112},`,
  `{"bits":2113664},{"bits":1073152}]},`,
  `"was_solved":true,"had_hint":false}},"last_opened":"haze-2"}`,
].join("")

// This is what the page saved before it had a pencil.
pub const before_pencil = [
  `{"entries":{"haze-1":{"marks":{`,
  `"crosses":[{"bits":0},{"bits":0},{"bits":0},{"bits":0},{"bits":0},{"bits":0}],`,
  `"boats":[{"bits":66064},{"bits":34304},{"bits":2097920},{"bits":134218112},`,
  `{"bits":2113664},{"bits":1073152}]},`,
  `"was_solved":true,"had_hint":false},"haze-2":{"marks":{`,
  `"crosses":[{"bits":512},{"bits":0},{"bits":0},{"bits":0},{"bits":0},{"bits":0}],`,
  `"boats":[{"bits":0},{"bits":0},{"bits":0},{"bits":0},{"bits":0},{"bits":0}]},`,
  `"was_solved":false,"had_hint":false}},"last_opened":""}`,
].join("")

// This is what the page saved before it had Pencil the opposite, after boats were pencilled on C3
// and E5, and a buoy's crosses had stranded the second.
pub const before_opposites = [
  `{"entries":{"mist-1":{"marks":{`,
  `"crosses":[{"bits":0},{"bits":0},{"bits":0},{"bits":0},{"bits":0},{"bits":0}],`,
  `"boats":[{"bits":0},{"bits":0},{"bits":0},{"bits":0},{"bits":0},{"bits":0}]},`,
  `"pencil":[{"guess":[0,[14],"boat"]},{"guess":[2,[28],"boat"]},`,
  `{"buoy":{"hour":1,"buoy":{"column":3,"row":3},"boats":0}}],`,
  `"was_solved":false,"had_hint":false}},"last_opened":""}`,
].join("")
