// What the tests of routes share. They run the real server on a simulated network, disk and clock.
import server/scenarios { TestClient, as_user }
import ./main

pub const tokens: [Str] = [
  "ORGANIZER_TOKENS=olga:olga-token-0123456789",
  "REFEREE_TOKENS=rita:rita-token-0123456789,raj:raj-token-0123456789",
  "STATION_TOKENS=van:van-token-0123456789",
]

pub fn with_server(scene: fn()) { scenarios.run(main.main, settings: tokens, scene) }

pub fn signed_in(name: Str) -> TestClient {
  as_user(name).with_header("authorization", "Bearer {name}-token-0123456789")
}

pub fn organizer() -> TestClient { signed_in("olga") }
pub fn referee() -> TestClient { signed_in("rita") }
pub fn station() -> TestClient { signed_in("van") }

pub const city_race =
  `{"name":"City 15K","course":{"start":"start","checkpoints":["5k","10k"],"finish":"finish"}}`
