// What the tests in src/ and the scripts in test/ share to check a survey.
import sitefit { Footprint, Rotation, Survey, Town }

pub data Mismatch { what: Text }

pub Mismatch is Shown {
  fn text(self) -> Text { @what }
}

// Fails unless a survey has all the masks that a full recalculation gives.
pub fn check_against_new_survey(survey: Survey, town: Town, footprint: Footprint) fails Mismatch {
  full = Survey.new(town, footprint)
  for rotation in Rotation.all {
    if survey.fitting(rotation) != full.fitting(rotation) {
      fail Mismatch { what: "the sites that fit facing {rotation} aren't a new survey's" }
    }

    if survey.sites(rotation) != full.sites(rotation) {
      fail Mismatch { what: "the sites offered facing {rotation} aren't a new survey's" }
    }
  }
}
