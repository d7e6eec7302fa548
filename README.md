# gainflow

A Stet package that maximizes what arrives through a network whose edges multiply what passes along
them.
