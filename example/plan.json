{
  "priorities": {"P1": ["High", "Weekend"], "P2": ["High", "Weekend"]},
  "tickets": {"INC-103": ["High"], "INC-99": ["Normal"]}
}
