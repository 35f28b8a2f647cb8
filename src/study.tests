import ./model
import ./plain
import ./samples

test "a year that's solved has each hour once, in order" (seed: u64) {
  sample = model.any_sample(seed)
  study = samples.study_of(sample)
  hours = plain.solve_year(study, study.no_solar()).map(solved => solved.hour)
  expect hours == List<HourId>.filled_by(sample.hours.size, id => id)
}

fn worst_hour(hours: Str) -> Text {
  study = samples.one_line("1,0,100", hours)
  breach = study.worst_breach(plain.solve_year(study, study.no_solar())) else return "none"
  study.year.hours[breach.hour].label
}

test worst_hour {
  "a,1,1,40"                         => "none"
  "a,1,1,50\nnight,0,1,60\nb,1,1,55" => "night"
  "first,0,1,60\nsecond,1,1,60"      => "first"
  "low,1,1,200\nunsolved,1,1,300"    => "unsolved"
}
