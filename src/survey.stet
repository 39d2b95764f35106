// What the meeting depends on in a map. It's saved with the proposals, to tell what's been
// corrected since.
import ./chart { Chart }
import ./sight { Landmark, Square }

// Older files have no `groups`.
pub data Survey { gear: List<Text>, landmarks: List<SurveyedLandmark>, groups: List<Text> = [] }
pub data SurveyedLandmark { name: Text, square: Square }

pub fn of(chart: Chart) -> Survey {
  claim result.gear == chart.gear
  claim every group in chart.groups { result.groups.has(group.name) }

  // Whichever landmark is moved later, and to wherever, the survey shows it.
  claim every earlier in chart.landmarks {
    every later: Landmark {
      if later.name == earlier.name and later.square != earlier.square {
        result.has_elsewhere(later)
      }
    }
  }

  Survey {
    gear: chart.gear,
    landmarks: chart.landmarks.map(mark => SurveyedLandmark {
      name: mark.name,
      square: mark.square,
    }),
    groups: chart.groups.map(group => group.name),
  }
}

// Returns the surveyed groups that aren't on the chart, in the survey's order.
pub fn Survey.groups_gone(self, chart: Chart) -> List<Text> {
  claim every name: Text {
    result.has(name) == (@groups.has(name) and every group in chart.groups { group.name != name })
  }

  @groups.filter(name => not chart.groups.any(group => group.name == name))
}

pub fn Survey.has_elsewhere(self, landmark: Landmark) -> Bool {
  @landmarks.any(surveyed => surveyed.name == landmark.name and surveyed.square != landmark.square)
}

// Returns the chart's gear that a closure covers, if it covered `banned` at the time of the survey.
pub fn Survey.gear_today(self, chart: Chart, banned: [Text]) -> List<Text> {
  // All gear stays all gear, and some gear stays just that.
  claim if every name in @gear { banned.has(name) } {
    result == chart.gear
  } else {
    every name: Text {
      result.has(name) == (chart.gear.has(name) and banned.has(name))
    }
  }

  // Gear that was allowed never becomes banned, and gear that was banned never becomes allowed.
  claim every name in @gear {
    if chart.gear.has(name) { result.has(name) == banned.has(name) }
  }

  if @gear.all(name => banned.has(name)) { return chart.gear }
  chart.gear.filter(name => banned.has(name))
}
