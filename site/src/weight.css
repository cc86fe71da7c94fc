.weight { white-space: nowrap }
sup, sub { position: relative; font-size: 0.8em; line-height: 0; vertical-align: baseline }
sup { top: -0.3em }
sub { top: 0.1em }
