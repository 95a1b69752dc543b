{
  "name": "Classic Italy",
  "stops": [
    {
      "town": "Rome",
      "nights": 3,
      "visits": [
        {
          "name": "Vatican Museums",
          "day": 3,
          "closed_on": [
            "sunday"
          ],
          "closed_dates": [
            "2027-05-01",
            "2027-06-29"
          ]
        }
      ]
    },
    {
      "town": "Assisi",
      "nights": 1
    },
    {
      "town": "Florence",
      "nights": 2,
      "visits": [
        {
          "name": "Uffizi",
          "day": 2,
          "closed_on": [
            "monday"
          ]
        }
      ]
    },
    {
      "town": "Siena",
      "nights": 2
    },
    {
      "town": "Ravenna",
      "nights": 1
    },
    {
      "town": "Venice",
      "nights": 2,
      "visits": [
        {
          "name": "Guggenheim",
          "day": 2,
          "closed_on": [
            "tuesday"
          ]
        }
      ]
    },
    {
      "town": "Como",
      "nights": 2
    }
  ],
  "towns": [
    {
      "name": "Rome",
      "hotels": [
        "Hotel Aurora",
        "Casa Trastevere",
        "Termini Inn"
      ]
    },
    {
      "name": "Assisi",
      "hotels": [
        "La Rocca",
        "San Damiano"
      ]
    },
    {
      "name": "Florence",
      "hotels": [
        "Palazzo Verde",
        "Hotel Arno",
        "Villa Fiesole"
      ]
    },
    {
      "name": "Siena",
      "hotels": [
        "Il Campo",
        "Porta Romana"
      ]
    },
    {
      "name": "Ravenna",
      "hotels": [
        "Hotel Mosaico"
      ]
    },
    {
      "name": "Venice",
      "hotels": [
        "Ca' dei Sogni",
        "Lido Mare"
      ]
    },
    {
      "name": "Como",
      "hotels": [
        "Bellavista",
        "Albergo del Lago"
      ]
    }
  ]
}
