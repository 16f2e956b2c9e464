import ./geometry { millimetres }
import ./job { work_out }
import ./parse { read_survey }

type Tenths = Int where 1 <= it <= 99

test "the report explains the clearance just if it's widened, and by what widened it most" (
  asked: Tenths,
  slip: Tenths,
  is_deep: Bool,
) {
  back = if is_deep { "2 A=1500 B=1700\n3 A=1700 B=1500" } else { "2 A=600 B=1000\n3 A=1000 B=600" }
  sound = "mark B A=800\n1 A=0 B=800\n{back}\n4 A=800 B=0\nclearance {millimetres(asked)}\n"
  tied = work_out(read_survey(sound + "tolerance 10\ntie 1 4 {millimetres(8000 + slip)}"))
  without_tie = work_out(read_survey(sound)).counter()?.clearance else panic("it fits")
  with_tie = tied.counter()?.clearance else panic("it fits")

  report = full_report(tied)
  expect report.contains("point 1 disagree") == (with_tie > without_tie)
  expect report.contains("narrow angle") == (with_tie == without_tie and with_tie > asked)
}
