// A drawing of a piece. Its color shows how far along it is.
import ../../share/pottery { Shape, Stage }

// Each drawing is 48 units square. `details` are strokes, such as a handle or a rim.
table body(shape: Shape) -> Literal {
  :mug    => "M9 13h24v23a5 5 0 0 1-5 5H14a5 5 0 0 1-5-5z"
  :bowl   => "M4 19h40c0 9-5 16-13 18v4H17v-4C9 35 4 28 4 19z"
  :plate  => "M24 7a17 17 0 1 0 0 34 17 17 0 0 0 0-34z"
  :vase   => "M17 3h14c-3 4-4 8-2 11 6 4 9 9 8 15-1 5-4 9-7 12H18c-3-3-6-7-7-12-1-6 2-11 8-15 2-3 1-7-2-11z"
  :jar    => "M21 5h6v4c4 0 7 2 8 5v3c4 3 5 7 5 11 0 6-3 10-7 13H15c-4-3-7-7-7-13 0-4 1-8 5-11v-3c1-3 4-5 8-5z"
  :teapot => "M23 10h4v4c7 1 12 7 12 14 0 6-3 10-7 13H18c-3-2-5-4-6-7-5-2-7-8-10-15h5c1 3 3 5 5 6 1-6 5-10 11-11z"
  :other  => "M20 5c7-2 12 3 10 9-1 4 1 6 5 9 5 5 4 13-2 18H15c-6-4-7-12-2-17 3-3 5-5 3-9s0-9 4-10z"
}

table details(shape: Shape) -> Literal {
  :mug    => "M33 18h3a7 7 0 0 1 0 15h-3M9 18h24"
  :bowl   => "M5 24h38M17 37h14"
  :plate  => "M24 14a10 10 0 1 0 0 20 10 10 0 0 0 0-20z"
  :vase   => "M12 23c8 3 16 3 24 0"
  :jar    => "M13 14h22M13 17h22"
  :teapot => "M38 22c9-3 10 12-1 13M17 17h16"
  :other  => "M22 27a3 4 0 1 0 4 7 3 4 0 0 0-4-7z"
}

pub view Pot(shape: Shape, stage: Stage) {
  <svg class="pot stage-{stage.name}" viewBox="0 0 48 48" aria-hidden="true">
    <path d={body(shape)}/>
    <path d={details(shape)} fill="none"/>
  </svg>
}
