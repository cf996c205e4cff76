// Small views that several screens share.
import icons { Icon }
import ./verdict { Stage }

// A table with no more rows than this needs no footer for paging.
pub const smallest_page = 10

pub view StageIcon(stage: Stage) {
  match stage {
    :suspect => <Icon name={icons.search}/>
    :relapsed => <Icon name={icons.rotate_ccw}/>
    :on_trial => <Icon name={icons.flask_conical}/>
    :probably_fixed => <Icon name={icons.badge_check}/>
  }
}

// A test's name has no spaces, so this lets a line break after an underscore.
pub view TestName(name: Str) {
  <span class="test-name">
    for i, part in name.split('_').list() key i {
      if i > 0 { "_"<wbr/> }
      {part}
    }
  </span>
}

pub view Progress(done: Int, needed: Int) {
  <progress
    aria-label="Clean runs, of those needed"
    value={min(done, needed)}
    max={needed}
  ></progress>
}
