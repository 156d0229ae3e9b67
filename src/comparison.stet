// The finance council's comparison of all the parishes.
import unicode
import ./assessment { Assessment }
import ./money { show }

pub fn summary(assessment: Assessment) -> Text {
  unicode.format_table(
    [
      ["Contributions", show(assessment.parishes.sum(each => each.contribution.due))],
      ["Declared shortfall", show(assessment.shortfall)],
      ["Target", show(assessment.policy.target)],
    ],
    [:left, :right],
  )
}
