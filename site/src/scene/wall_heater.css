.reflector { fill: #39414b }
.bars { stroke: #77808c }
.is-on .case { filter: drop-shadow(0 0 5px #ff7a1c) }
.is-on .reflector { fill: #e2401c }
.is-on .bars { stroke: #ffd84d }
