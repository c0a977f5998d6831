// How a refusal that has several things to say is put together.
import error { Sentence }

pub fn join(sentences: [Sentence]) -> Sentence {
  var joined: Sentence = ""
  for i, sentence in sentences {
    joined = if i == 0 { sentence } else { "{joined} {sentence}" }
  }

  joined
}
