test "a version is named in the brackets that a subject begins with" {
  named = ["[PATCH v12]", "[PATCH v12 0/2]", "[PATCHv12]", "[RFC,V12,1/3]", "Re: [v4l] [PATCH v12]"]
  for tag in named {
    expect (Mail { subject: "{tag} Mend it" }).version() == "v12"
  }

  unnamed = ["", "[PATCH]", "[PATCH v4l2]", "[PATCH] v2", "[PATCH] Use [v2]", "Read a[v2]", "[v2"]
  for subject in unnamed { expect (Mail { subject }).version() is none }
}
