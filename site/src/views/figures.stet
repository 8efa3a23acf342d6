// Bodies, engines and whole cars, drawn about the origin of the SVG that they're in.
import ../art/camera { lying_at, standing_at }
import ../art/shapes { body_shape, engine_shape, mount }
import ../art/solids { Facet, facets }
import ../rules/blueprint { Part }
import ../rules/parts { Body, Engine, Model }

const mounted_scale = 0.7

// Three quarters on, as in a brochure.
pub const brochure_heading = 0.1

pub view BodyFigure(body: Body, heading: F64) {
  live seen = facets(body_shape(body), heading)

  <Facets facets={@seen}/>
}

pub view EngineFigure(engine: Engine, heading: F64) {
  live seen = facets(engine_shape(engine), heading)

  <Facets facets={@seen}/>
}

pub view PartFigure(part: Part) {
  match part {
    :body(body) => <BodyFigure body={body} heading={brochure_heading}/>
    :engine(engine) => <EngineFigure engine={engine} heading={brochure_heading}/>
  }
}

// As `fit` goes from 0 to 1, the engine goes from the ground to its mount.
pub view MountedEngine(model: Model, heading: F64, fit: F64 = 1.0) {
  place = mount(model.body).turned(heading).times(fit)

  <g transform="{standing_at(place)} scale({1.0 + (mounted_scale - 1.0) * fit})">
    <EngineFigure engine={model.engine} heading={heading}/>
  </g>
}

pub view CarPortrait(model: Model, heading: F64 = brochure_heading) {
  <svg class="portrait" data-name={model.name()} viewBox="-52 -58 104 82" aria-hidden="true">
    <Shadow heading={heading}/>
    <BodyFigure body={model.body} heading={heading}/>
    <MountedEngine model={model} heading={heading}/>
  </svg>
}

pub view Shadow(heading: F64) {
  <g transform="{lying_at(0.0)} rotate({heading.to_degrees().round()})">
    <rect class="shadow" x="-38" y="-22" width="76" height="44" rx="16"/>
  </g>
}

view Facets(facets: [Facet]) {
  <g class="facets">
    for i, facet in facets key i {
      paint = facet.paint
      <polygon
        points={facet.points}
        style.color="hsl({paint.hue} {paint.saturation}% {paint.lightness}%)"
      />
    }
  </g>
}
