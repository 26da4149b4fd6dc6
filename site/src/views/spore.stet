import ../rules/genes { Drip, Pigment }

// A spore in the color of its pigment, with a mark for its drip.
pub view Spore(pigment: Pigment, drip: Drip) {
  <svg class="pigment-{pigment.name}" viewBox="0 0 24 30" aria-hidden="true">
    <path d="M12 1C18 1 23 10 23 17S18 29 12 29 1 24 1 17 6 1 12 1Z" fill="currentColor"/>
    <g fill="none" stroke="#fffaf0" stroke-linecap="round">
      match drip {
        :runs => <path d="M8 10v9M12 8v16M16 10v6" stroke-width="1.7"/>
        :beads => <path d="M12 9v.1M12 15.5v.1M12 22v.1" stroke-width="4.4"/>
        :spatter => <path
          d="M12 16v.1M7 13v.1M16 10v.1M18 17v.1M14 23v.1M7 20v.1M11 8v.1"
          stroke-width="2.3"
        />
        :feather => <path d="M12 7v18M7 14l5-4 5 4M7 18l5-4 5 4M8 22l4-4 4 4" stroke-width="1.2"/>
      }
    </g>
  </svg>
}
