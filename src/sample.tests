import ./helpers { is_plainly_on_rim }
import ./site
import ./site_file

test "a sample has the holes that were asked for, and its posts stand on their rings" (seed: u64) {
  sample = make(80, 3, 15_000, seed)
  expect sample.holes.size == 80 and sample.rings.size == 3
  expect sample.holes.all(hole => 0 <= hole.position.x <= 15_000 and 0 <= hole.position.y <= 15_000)
  for index, ring in sample.rings {
    posts = sample.holes.filter(hole => hole.id.starts_with("R{index + 1}."))
    expect posts.size >= 9
    expect posts.all(post => is_plainly_on_rim(post.position, ring, 81))
  }
}

test "a sample reads back as it was written" {
  sample = make(100, 2, 50_000, 1)
  expect site_file.parse(sample.to_csv()) == site.Site.of(sample.holes)
}

expect make(8, 1, 50_000, 1) fails TooFewHoles {}
