// The addresses that the tests open.
import ../../map/link
import ../../map/town { Town }
import ../../map/towns { read_town }

pub const one_cat = "/?map=dwdw-&rounds=1"
pub const empty_map = "/?map=-&rounds=1"

// The link of "Odd numbers", without its rounds.
pub const odd_link =
  "/?map=3vhedjga4n8sc9f7h96l8za08tedfjfbc3mj9khpch5k-b07ha7bah6fqg7jvhskjnbewi5cv"

// Four cats at y = -100 and four dogs at y = 100, each at x = -300, -100, 100 and 300. The link
// can be given kept cuts and rounds, and `rows` is the whole address with one round.
pub const rows_link = "/?map=5kb4b4b4gob4m8b4-5kgob4gogogom8go"
pub const rows = "{rows_link}&rounds=1"

pub fn address_of(town: Town, rounds: Int) -> Text { "/?map={link.write(town)}&rounds={rounds}" }

pub fn town_at(address: Str) -> Town {
  (_, some(query)) = address.cut_text("map=") else panic("the address has no map")
  read_town(query.cut('&').0) else panic("the address is damaged")
}
