import ./anchors { Corridor, Limits }
import ./helpers { Dropout }
import ./made_up { Pass, Scenario, Survey }
import ./shapes { Grid }

const line = Scenario { length: 50_000, start_offset: 0, drift: 0 }

// The misfit of the level from 20 to 30 m, this many ticks from its true place.
fn misfit_in(survey: Survey, shift: Int) -> Misfit? {
  (corridor, channel) = (Corridor(survey.anchors, Limits {}), ChannelPair { earlier: 0, new: 0 })
  search = Search {
    earlier: survey.earlier,
    new: survey.new,
    channels: [channel],
    corridor,
    grid: Grid { tick: 50 },
    max_uncertainty: 500,
  }

  Misfit.of(search, channel, 80, 400 + shift)
}

// A dip of about 6 m adds some to both, so that's left to the tests of slips.
test "a slip adds to both measures, but a short or a long dip leaves one of them small" {
  survey = Scenario { ..line, seed: each(1..5) }.survey()
  (length, depth) = each((2000, 20.0), (15_000, 8.0))
  dipped = Survey { ..survey, new: helpers.with_dip(survey.new, 0, 25_000, length, depth) }
  (some(same), some(slipped), some(changed)) = (
    misfit_in(survey, 0),
    misfit_in(survey, 40),
    misfit_in(dipped, 0),
  ) else panic("no readings are lost")
  expect slipped.slopes > 2.0 * same.slopes and slipped.bumps > 2.0 * same.bumps
  expect changed.slopes < 2.0 * same.slopes or changed.bumps < 2.0 * same.bumps
}

test "lost readings are left out, until there are none to compare" {
  (survey, pass) = (line.survey(), each(Pass.all))
  cut = Dropout { pass, recording: each(helpers.Recording.all), from: 20_000, to: 24_000 }
  expect misfit_in(survey, 0) is some(whole)
    and misfit_in(helpers.with_dropout(survey, cut), 0) is some(part)
    and part.slopes < 2.0 * whole.slopes
    and part.bumps < 2.0 * whole.bumps
  expect misfit_in(helpers.with_dropout(survey, Dropout { ..cut, to: 30_000 }), 0) is none
}
