// The shapes that every drawing on the page shares.
import ./bananas { BunchShape, LeafShape }
import ./crayon { Shading }

pub view SharedShapes() {
  <svg class="sr-only" aria-hidden="true">
    <defs><Shading/><BunchShape/><LeafShape/></defs>
  </svg>
}
