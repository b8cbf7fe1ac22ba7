.paint { stroke: var(--frame); }
