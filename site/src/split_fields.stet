// The fields in which a holding is divided, whether online or from a paper form.
import editing { Draft }
import ../../share/shares { Portion, Split }
import ./layout { Field }

// A Split as it's typed, where a blank means no shares.
pub data TypedSplit { in_favor: Portion?, against: Portion?, abstain: Portion? }

pub fn TypedSplit.new(split: Split?) -> TypedSplit {
  TypedSplit { in_favor: split?.in_favor, against: split?.against, abstain: split?.abstain }
}

pub fn TypedSplit.split(self) -> Split {
  Split { in_favor: @in_favor else 0, against: @against else 0, abstain: @abstain else 0 }
}

pub view SplitFields(edit typed: Draft<TypedSplit>, takes_focus: Bool = false) {
  <div class="columns tight">
    <Field
      label="Shares for"
      inputmode="numeric"
      value={edit @typed.in_favor}
      autofocus={takes_focus}
    />
    <Field label="Shares against" inputmode="numeric" value={edit @typed.against}/>
    <Field label="Shares abstaining" inputmode="numeric" value={edit @typed.abstain}/>
  </div>
}
