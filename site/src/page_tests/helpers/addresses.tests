// The addresses that the tests open.

// The link of "Odd numbers", without its rounds.
pub const odd_link =
  "/?map=3vhedjga4n8sc9f7h96l8za08tedfjfbc3mj9khpch5k-b07ha7bah6fqg7jvhskjnbewi5cv"

// Four cats at y = -100 and four dogs at y = 100, each at x = -300, -100, 100 and 300.
pub const rows_link = "/?map=5kb4b4b4gob4m8b4-5kgob4gogogom8go"
