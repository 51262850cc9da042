// Input and output that several of these tests use.
import json

pub fn lines(texts: [Str]) -> Text { texts.map(text => "{text}\n").join("") }

// Its edges count up from 1.
pub fn grab_line(name: Str, amounts: [Int]) -> Text {
  edges = List.filled_by(amounts.size + 1, at => at + 1)
  json.object().put("grab", name).ints("edges", edges).ints("amounts", amounts).finish() + "\n"
}

pub const perfect_fit = `"residual":0,"unexplained":0`

// These are for testdata/shelf.txt.
pub const ns_041 =
  `{"grab":"NS-041","edges":[0.5,4,16,63,125,250,500],"amounts":[12,15,19,17,24,13]}`

pub const shelf_results = "status,mud_ppm,silt_ppm,sand_ppm,residual,unexplained,reason"
pub const ns_041_results = "unmixed,215297,284682,500021,0.019800774687699793,25056,"
pub const ns_042_results = "unmixed,765288,210439,24273,0.019210328911711618,20443,"
