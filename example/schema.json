{
  "groups": [
    {
      "name": "descent",
      "slot": 0,
      "parameters": [
        { "name": "kp", "default": 0.8, "min": 0, "max": 5 },
        { "name": "ki", "default": 0.05, "min": 0, "max": 1 },
        { "name": "kd", "default": 0.2, "min": 0, "max": 2 }
      ]
    },
    {
      "name": "radar",
      "slot": 1,
      "parameters": [
        { "name": "bias_m", "default": 0, "min": -10, "max": 10 },
        { "name": "scale", "default": 1, "min": 0.9, "max": 1.1 }
      ]
    },
    {
      "name": "touchdown",
      "slot": 2,
      "parameters": [
        { "name": "cutoff_m", "default": 1.5, "min": 0.5, "max": 4 },
        { "name": "sink_m_s", "default": 1, "min": 0.3, "max": 2.5 }
      ]
    }
  ]
}
