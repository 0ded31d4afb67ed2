// The survey's introduction, and the form's fixed words.
import ./draft
import ./rules/wording { Phrase }

fn reword(phrase: Phrase, words: Str) {
  draft.change(
    it => if words.is_empty() {
      _ = it.own_wording.swap_remove(phrase)
    } else {
      it.own_wording[phrase] = words
    },
    field: "phrase {phrase.name}",
  )
}

pub view OwnWords() {
  <label>
    "Introduction"
    <textarea
      placeholder="Who is asking, and why"
      value={draft.survey.introduction}
      on.input={draft.change(it => it.introduction = value, field: "introduction")}
    ></textarea>
  </label>
  <h2>"The form's own words"</h2>
  <p class="lead">
    "Put any of these in te reo Māori, or however your community would say it. Leave one empty to "
    "keep the English."
  </p>
  for phrase in Phrase.all {
    <label class="phrase">
      {phrase.usual}
      <textarea
        id="phrase-{phrase.name}"
        rows="1"
        value={draft.survey.own_wording.get(phrase) else ""}
        on.input={reword(phrase, value)}
      ></textarea>
    </label>
  }
}
