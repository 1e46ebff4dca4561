// Compares forgiving searches, and what a rehearsal says of each word, with a plain model.
import ./collection { Collection }
import ./edits { names, search_name, spelled }
import ./forgiving_model { distinct, Edit, FewEdits, Id, Model, Page, Search, Setting, Word }
import ./moves { moves_between }
import ./rehearsal { Stage }
import ./results { Results, Wanted }
import ./samples { collection_for }
import ./shifts { Shift, WordShift }

fn model_of(pages: [Page], edits: [Edit], setting: Setting) -> Model {
  Model {}.after(
    List.filled_by(pages.size, i => Edit.write(Id.all[i], pages[i])) + edits + [:matching(setting)]
  )
}

fn reply_to(collection: Collection, text: Str) -> Results {
  results.search(collection, Wanted { q: text })
}

test "results and corrections are the model's, and those of typing the corrected words" (
  pages: [Page; 3],
  edits: FewEdits,
  literal: forgiving_model.FewWords,
  drawn: Search,
) {
  set_time_limit(2m)
  model =
    model_of(pages, edits, Setting { forms: each(false, true), typos: each(false, true), literal })
  help = collection_for(model.content)
  for search in Word.all.map(word => Search([word])) + [drawn] {
    reply = reply_to(help, spelled(search))
    expect reply.results.map(it => (it.article, it.score))
      == model.results(search).map(((id, score)) => (Text(id.name), score))
    expect (reply.corrections else []).map(it => (it.typed, it.used)) == model.corrections(search)
    expect reply_to(help, search_name(search.map(word => model.used(word, search))))
      == Results { ..reply, corrections: none }
  }
}

test "each typed word's points and cause are true, however the two sides correct it" (
  pages: [Page; 3],
  earlier: FewEdits,
  setting: Setting,
  drafted: FewEdits,
  drawn: Search,
) {
  set_time_limit(2m)
  was = model_of(pages, earlier, setting)
  now = was.after(drafted)

  // The last three are often corrected to the same word.
  searches: List<Search> = Word.all.map(word => Search([word])) + [drawn, [:cardt, :carst, :carts]]
  texts = searches.map(search => search_name(search))
  stage =
    Stage(collection_for(was.content), collection_for(now.content), texts.map(text => text[..]))
  for at, search in searches {
    trial = stage.trial(texts[at])
    compared = Comparison(trial.before, trial.after)
    for id in Id.all {
      words = Shift(compared, id.name).words
      expect words.map(it => it.word) == names(distinct(search))
      expect words.sum(it => it.before) == score_of(was, id, search)
      expect words.sum(it => it.after) == score_of(now, id, search)
      for i, word in distinct(search) { expect_true(words[i], id, word, search, was, now) }
    }

    for move in moves_between(trial.before, trial.after, none) {
      for reason in move.reasons {
        :word(why) = reason else continue
        word = Word.from_name(why.word) else panic("there's no such word")
        (old_word, new_word) = (was.used(word, search), now.used(word, search))
        expect move.summary.contains("as '{old_word.name}', and now as '{new_word.name}'")
          or old_word == new_word
      }
    }
  }
}

fn score_of(model: Model, id: Id, search: [Word]) -> Int {
  model.results(search).first_where(result => result.0 == id)?.1 else 0
}

fn expect_true(shift: WordShift, id: Id, word: Word, search: [Word], was: Model, now: Model) {
  (old_word, new_word) = (was.used(word, search), now.used(word, search))
  (before, after) = (was.points(id, old_word), now.points(id, new_word))

  // A mistake may leave its points to another typed word that comes to the same.
  is_repeat_before =
    old_word != word and search.any(it => it != word and was.used(it, search) == old_word)
  is_repeat_after =
    new_word != word and search.any(it => it != word and now.used(it, search) == new_word)
  expect shift.before == before or (is_repeat_before and shift.before == 0)
  expect shift.after == after or (is_repeat_after and shift.after == 0)
  if shift.gain() == 0 { return }

  if not was.content.pages.has(id) or not now.content.pages.has(id) {
    expect shift.cause == if now.content.pages.has(id) { :added } else { :removed }
  } else if old_word != new_word {
    expect shift.cause is :spelling
  } else {
    // The thing that's blamed has changed.
    expect shift.gain() == after - before
    expect match shift.cause {
      :edited => was.content.pages.get(id) != now.content.pages.get(id)
      :synonyms => was.content.synonyms.get(new_word) != now.content.synonyms.get(new_word)
      :rarity => was.content.pages != now.content.pages
      :forms => was.content.setting.forms != now.content.setting.forms
        or (now.content.setting.forms
          and was.content.setting.literal != now.content.setting.literal)
      :added | :removed | :spelling => false
    }
  }
}
