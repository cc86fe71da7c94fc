.weight { white-space: nowrap }
sup, sub { position: relative; font-size: max(0.65em, 0.72rem); line-height: 0; vertical-align: baseline }
sup { top: -0.3em }
sub { top: 0.1em }
