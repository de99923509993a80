// Marks the words that changed between two wordings of a question.
import extra/diff_view
import extra/prose_diff { Paragraph, Span }
import ../../share/outline { Wording }

pub view WordingDiff(before: Wording, after: Wording) {
  <diff_view.Prose
    class="wording-diff"
    before={paragraphs(before)}
    after={paragraphs(after)}
    whole_text={true}
  />
}

fn paragraphs(wording: Wording) -> List<Paragraph> {
  var all: List<Paragraph> = [Paragraph { spans: [Span { text: wording.text, marks: [:bold] }] }]
  if not wording.hint.is_blank() { all.push(Paragraph { spans: [Span { text: wording.hint }] }) }
  all + wording.answers.map(text => Paragraph { kind: :bullet(1), spans: [Span { text }] })
}
