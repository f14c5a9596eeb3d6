import ../rules/evidence { Surprise }
import ../rules/sightings { Details }

// Asks the one question that would confirm this kind of surprise.
pub view Description(surprise: Surprise, details: Details, on.change: Details) {
  if surprise is :rare {
    <label>
      "What was seen"
      <textarea
        placeholder="Size, shape, plumage, voice, and how similar birds were ruled out"
        value={details.marks}
        on.input={on.change(Details { ..details, marks: value })}
      ></textarea>
    </label>
  } else {
    <label>
      "How they were counted"
      <textarea
        placeholder="One by one, in tens, or from a photo, and what drew so many"
        value={details.how_counted}
        on.input={on.change(Details { ..details, how_counted: value })}
      ></textarea>
    </label>
  }
  <label>
    <input
      type="checkbox"
      checked={details.has_photo}
      on.change={on.change(Details { ..details, has_photo: checked })}
    />
    "There's a photo or a recording"
  </label>
}
