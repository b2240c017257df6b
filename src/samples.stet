// The runs on the roof of a made-up office block, for trying the app out.
import ../share/duct { Duct, Section }
import ./run { Design }

pub const sample_runs: List<Design> = [
  sample("SA-01", "Level 4 open office", "AHU-1", (600, 400), 1_200, 40),
  sample("SA-02", "Level 4 meeting rooms", "AHU-1", (500, 300), 700, 25),
  sample("SA-03", "Lecture hall", "AHU-2", (1_000, 600), 3_600, 60),
  sample("RA-01", "Level 4 return air", "AHU-1", (800, 500), 1_800, 35),
  sample("EA-01", "Kitchen extract", "EF-1", (500, 400), 1_500, 55),
  sample("EA-02", "Washroom extract", "EF-2", (300, 250), 300, 12),
]

fn sample(
  tag: Str,
  serves: Str,
  fan: Str,
  size: (Int, Int),
  airflow: Int,
  allowance: run.Allowance,
) -> Design {
  section = Section { width: size.0, height: size.1 }
  Design { tag, serves, fan, duct: Duct { section, airflow }, allowance }
}
