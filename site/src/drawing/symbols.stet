// Symbols in the manner of IEC 60617. Each is drawn round the origin, on a level wire.
import ../farm/kinds { Kind }

pub view Symbol(kind: Kind) {
  match kind {
    :site => {
      <rect class="body" x="-18" y="-18" width="36" height="36"/>
      <path class="fine" d="M-18 -18L18 18M-18 18L18 -18M0 -18L18 0L0 18L-18 0Z"/>
    }
    :transformer => {
      <Silhouette kind={kind}/>
      <circle class="winding" cx="-7" r="13"/>
    }
    :inverter => {
      <Silhouette kind={kind}/>
      <path d="M-17 17L17 -17M-13 -8q3 -6 6 0t6 0M2 7h11"/>
      <path d="M2 11h11" stroke-dasharray="2.3 2"/>
    }
    // An MPPT has a curve of power against voltage, with a dot at the peak that it tracks.
    :mppt => {
      <Silhouette kind={kind}/>
      <path d="M-12 11L0 -5Q5 -11 8 -5T12 11"/>
      <circle class="heavy" cx="4.5" cy="-8" r="1.4"/>
    }
    :box => {
      <Silhouette kind={kind}/>
      <path d="M-17 0H17M-4 -9H17M-4 9H17"/>
      <path class="heavy" d="M-4 -12V12"/>
    }
    // A string is drawn as its fuse.
    :string => {
      <Silhouette kind={kind}/>
      <path d="M-17 0H17"/>
    }
    :panel => {
      <Silhouette kind={kind}/>
      <path d="M-17 -10L-5 0L-17 10"/>
    }
  }
}

// A symbol's outline alone, which is also what shows of the copies stacked behind a folded one.
pub view Silhouette(kind: Kind) {
  match kind {
    :transformer => {
      <circle class="body" cx="-7" r="13"/>
      <circle class="body" cx="7" r="13"/>
    }
    :string => <rect class="body" x="-17" y="-7" width="34" height="14"/>
    :panel => <rect class="body" x="-17" y="-10" width="34" height="20"/>
    else => <rect class="body" x="-17" y="-17" width="34" height="34"/>
  }
}
