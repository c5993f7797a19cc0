import ./codebook { Variable }
import ./grouping { Grouping, SiteCodes }
import ./samples { CropCode, SizeCode, crop_codes, crop_variable, size_codes, size_variable }

fn crop_gains(codes: List<CropCode>) -> List<Int> {
  of_codes(Grouping(crop_variable(), crop_codes([codes])).shapes)
}

fn band_gains(edges: [(Int, Int)]) -> List<Int> {
  of_codes(:spans(edges.map(((low, high)) => Span { low, high })))
}

test "only the pieces that hold another code are gained" {
  expect crop_gains([]) == [] and crop_gains([:three(:wheat, :oats, :rye)]) == [0]
  expect crop_gains([:three(:wheat, :oats, :rye), :one(:oats), :one(:rye)]) == [1, 0, 0]
  expect crop_gains([:three(:wheat, :wheat, :rye), :one(:rye)]) == [0, 0]
  expect band_gains([]) == [] and band_gains([(0, 9)]) == [0]
  expect band_gains([(0, 9), (1, 2), (2, 3), (7, 8)]) == [2, 0, 0, 0]
}

test "a link in a chain gains a category, and one in a ring or with a twin gains none" {
  chain: List<CropCode> = [:two(:wheat, :oats), :two(:oats, :rye), :two(:rye, :maize)]
  expect crop_gains(chain) == [0, 1, 0]
  expect crop_gains(chain + [:two(:maize, :wheat)]) == [0, 0, 0, 0]
  expect band_gains([(0, 3), (2, 5), (4, 7)]) == [0, 1, 0]
  expect band_gains([(0, 3), (2, 5), (2, 5), (4, 7)]) == [0, 0, 0, 0]
}

fn count_held(grouping: Grouping) -> Int {
  grouping.categories.count(category => not category.codes.is_empty())
}

// The model really sets each code aside, and counts the categories that hold a code.
fn expect_gains_are_real(variable: Variable, codes: SiteCodes) {
  all = Grouping(variable, codes)
  expect of_codes(all.shapes) == all.placed.map(code => {
    var others = copy codes
    others[code.site][code.name].is_set_aside = true
    max(count_held(Grouping(variable, others)) - count_held(all), 0)
  })
}

type CodeCount = Int where 1 <= it <= 9

test "what's gained is what setting the code aside really gives" (
  crops: [CropCode; 9],
  bands: [SizeCode; 9],
  count: CodeCount,
) {
  expect_gains_are_real(crop_variable(), crop_codes([copy crops[..count]]))
  expect_gains_are_real(size_variable(), size_codes([copy bands[..count]]))
}
