// What a regular reports of a pair that they've worn: what they took up in it, and how it feels.
import ../rules/life { Life }
import ./cast

// A report is spoken as the news at a call, or written in a letter.
pub type Voice = spoken | written

pub spec fn is_true_report(lines: [Text], voice: Voice, before: Life, now: Life) -> Bool {
  part = cast.script_of(now.owner)
  remarks = if voice == :spoken { part.spoken } else { part.written }

  // Every habit that differs from before is reported, even an old one, and no other is.
  changed = now.habits
    .map(habit => habit.doing.motion)
    .filter(motion => every was in before.habits { was.doing.motion != motion })
  has_each_change = lines.size == max(changed.size, 1) + 1 and every i, motion in changed {
    lines[i]
      == if voice == :spoken { part.errand(motion).news } else { part.errand(motion).written }
  }

  // The last line complains just when the pair hurts for something that they now do.
  hurts = any habit in now.habits { now.pair.ease(habit.doing.motion) < 0 }
  has_each_change
    and (not changed.is_empty() or lines[0] == remarks.when_unchanged)
    and lines.last() == if hurts { remarks.when_sore } else { remarks.when_comfortable }
}

// `before` is the regular as they came in to be fitted with the pair that they have `now`.
pub fn report(voice: Voice, before: Life, now: Life) -> List<Text> {
  claim is_true_report(result, voice, before, now)

  part = cast.script_of(now.owner)
  taken_up = now.taken_up_since(before).map(motion => part.errand(motion))
  var (lines, remarks) = match voice {
    :spoken => (taken_up.map(errand => errand.news), part.spoken)
    :written => (taken_up.map(errand => errand.written), part.written)
  }

  if lines.is_empty() { lines.push(remarks.when_unchanged) }
  lines.push(if now.is_sore() { remarks.when_sore } else { remarks.when_comfortable })
  lines
}
