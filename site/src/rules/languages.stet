// Ready-made forms for some common languages, which an editor can then change.
import ./series { Form, FormId, Language, LanguageId, Tone }

pub table Preset | label: Str {
  dutch          | "Dutch"
  french         | "French"
  german         | "German"
  hindi          | "Hindi"
  italian        | "Italian"
  portuguese     | "Portuguese"
  russian        | "Russian"
  spanish        | "Spanish"
  turkish        | "Turkish"
}

// Each form's word, and then its signs. Words that often mean something else are left out.
fn Preset.words(self) -> List<(Tone, Text)> {
  match self {
    :dutch => [(:familiar, "jij je jou jouw"), (:formal, "u uw")]
    :french => [(:familiar, "tu te t' toi ton ta tes"), (:formal, "vous votre vos")]
    :german => [
      (:familiar, "du dich dir dein deine deinen deinem deiner"),
      (:formal, "Sie Ihnen Ihre Ihren Ihrem Ihrer"),
    ]
    :hindi => [(:familiar, "तू तुझे तेरा"), (:neutral, "तुम तुम्हें तुम्हारा"), (:formal, "आप आपको आपका")]
    :italian => [
      (:familiar, "tu ti te tuo tua"), (:formal, "Lei"), (:reverent, "Voi Vostro Vostra"),
    ]
    :portuguese => [
      (:familiar, "tu te ti teu tua contigo"),
      (:neutral, "você"),
      (:formal, "senhor senhora"),
    ]
    :russian => [(:familiar, "ты тебя тебе тобой твой твоя"), (:formal, "вы вас вам вами ваш ваша")]
    :spanish => [(:familiar, "tú te ti tu tus contigo"), (:formal, "usted")]
    :turkish => [(:familiar, "sen seni sana senin"), (:formal, "siz sizi size sizin")]
  }
}

// A form's id only has to differ from those of the other forms in its language.
pub fn Preset.language(self, id: LanguageId) -> Language {
  var forms = List<Form>()
  for at, (tone, text) in @words() {
    words: List<Text> = text.words().list().map(word => copy word)
    forms.push(Form { id: FormId(at + 1), word: words[0], tone, signs: words[1..] })
  }

  Language { id, name: @label, forms }
}

expect Preset.dutch.language(LanguageId(1)).forms[1]
  == Form { id: FormId(2), word: "u", tone: :formal, signs: ["uw"] }
